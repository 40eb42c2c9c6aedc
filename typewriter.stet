// A file system for an electronic typewriter, which keeps letters safe when its disk is ejected in
// the middle of a save.

pub module

import ./core/disk
import ./core/problem

pub type SectorCount = disk.SectorCount

pub type Disk = disk.Disk
pub type Problem = problem.Problem

// Why a change to the disk leaves the letters that it doesn't touch as they were.
part of rules

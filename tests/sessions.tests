// Runs the drive and the plain version side by side. Every answer has to be the same, and so does
// every byte of the disk after each step, wherever it's ejected.
import crc
import random { Rng }
import typewriter { Disk, Drive, Problem, sectors_for }
import ./helpers { sample_text }
import ./plain { PlainDrive }

type Pair { drive: Drive, plain: PlainDrive, cluster_count: Int, names: List<Text>, rng: Rng }

// Many of the names start alike, and some are too short or too long.
fn any_name(edit rng: Rng) -> Text {
  var name = ["", "", "letter ", "a letter to my aunt ", "é".repeat(22)][rng.below(5)]
  for _ in 0..rng.below(4) { name.add(["a", "b", "\0", "é"][rng.below(4)]) }
  name
}

fn Pair.new(seed: Int, cluster_count: Int, name_count: Int) -> Pair {
  var rng = random.new(seed)
  names = List.filled_by(name_count, _ => any_name(edit rng))
  disk = Disk.blank(sectors_for(cluster_count))
  var pair = Pair {
    drive: Drive.new(disk),
    plain: PlainDrive.new(disk, cluster_count),
    cluster_count,
    names,
    rng,
  }

  pair.format()
  pair.mount()
  pair
}

type Outcome<T> = ok(T) | refused(Problem)

fn outcome<T: Owned>(call: fn() -> T fails Problem) -> Outcome<T> {
  :ok(call() catch problem { return :refused(problem) })
}

fn Pair.compare(self) {
  expect @drive.disk.write_count == @plain.disk.write_count
  expect @drive.disk.sectors == @plain.disk.sectors
  expect outcome(() => @drive.free_clusters()) == outcome(() => @plain.free_clusters())
}

fn Pair.format(edit self) {
  expect outcome(() => @drive.format()) == outcome(() => @plain.format())
  @compare()
}

fn Pair.mount(edit self) {
  expect outcome(() => @drive.mount()) == outcome(() => @plain.mount())
  @compare()
}

fn Pair.reinsert(edit self) {
  @drive.reinsert()
  @plain.reinsert()
}

fn Pair.eject_soon(edit self) {
  writes = @rng.below([4, 12, 60][@rng.below(3)])
  @drive.eject_after(writes)
  @plain.disk.eject_after(writes)
}

fn Pair.pick_name(edit self) -> Text { @names[@rng.below(@names.size)] }

fn Pair.pick_text(edit self) -> List<u8> {
  most = [0, 2, 2, 8, 8, 40][@rng.below(6)] * 1024
  size = @rng.between(0, most)
  sample_text(if @rng.below(4) == 0 { size.round_down(512) } else { size }, @rng.below(251))
}

fn Pair.remains_of(self, name: Str) -> List<u8> {
  @plain.salvage(name) catch _ { [] }
}

fn Pair.save(edit self) {
  name = @pick_name()
  text = @pick_text()
  expect outcome(() => @drive.save(name, text)) == outcome(() => @plain.save(name, text))
  @compare()
}

fn Pair.delete(edit self) {
  name = @pick_name()
  expect outcome(() => @drive.delete(name)) == outcome(() => @plain.delete(name))
  @compare()
}

fn Pair.use_wastebasket(edit self) {
  name = @pick_name()
  match @rng.below(9) {
    0 => expect outcome(() => @drive.purge(name)) == outcome(() => @plain.delete(name, :discarded))
    1 | 2 => expect outcome(() => @drive.restore(name)) == outcome(() => @plain.restore(name))
    3..=6 => {
      text = if @rng.below(4) == 0 { @remains_of(name) } else { @pick_text() }
      expect outcome(() => @drive.revise(name, text)) == outcome(() => @plain.revise(name, text))
    }
    else => expect outcome(() => @drive.discard(name)) == outcome(() => @plain.discard(name))
  }

  @compare()
}

fn Pair.rename(edit self) {
  name = @pick_name()
  new_name = @pick_name()
  expect outcome(() => @drive.rename(name, new_name))
    == outcome(() => @plain.rename(name, new_name))
  @compare()
}

fn Pair.read(edit self) {
  name = @pick_name()
  expect outcome(() => @drive.read(name)) == outcome(() => @plain.read(name))
  expect outcome(() => @drive.salvage(name)) == outcome(() => @plain.salvage(name))
  expect outcome(() => @drive.list()) == outcome(() => @plain.list())
  expect outcome(() => @drive.read_discarded(name)) == outcome(() => @plain.read(name, :discarded))
  expect outcome(() => @drive.wastebasket()) == outcome(() => @plain.list(:discarded))
}

// Changes a word of a label, a table or the directory, and usually mends its checksum.
fn Pair.scribble(edit self) {
  table_size = @cluster_count.ceil_div(63)
  number = @rng.below(1 + 2 * table_size + min(3, @cluster_count.ceil_div(8)))
  at = 4 * [@rng.below(128), @rng.below(16), 126][@rng.below(3)]
  var disk = copy @drive.disk
  var sector = copy disk.sectors[number]
  sector.store_le32(
    at,
    u32([0xffff_ffff, @rng.below(4), @rng.below(@cluster_count + 1)][@rng.below(3)]),
  )
  if number > 0 and @rng.below(4) > 0 {
    if number <= 2 * table_size {
      sector.store_le32(508, crc.crc32(u32((number - 1) % table_size), sector[..508]))
    } else {
      slot = (number - 1 - 2 * table_size) * 8 + at / 64
      edit record = sector[at.round_down(64)..][..64]
      record.store_le32(60, crc.crc32(u32(slot), record[..60]))
    }
  }

  disk.reinsert()
  disk.write(number, sector)
  @drive = Drive.new(disk)
  @plain = PlainDrive.new(disk, @cluster_count)
}

// The mount may be ejected too, and a call may come before it.
fn Pair.recover(edit self) {
  @reinsert()
  if @rng.below(8) == 0 { @save() }
  if @rng.below(3) == 0 { @eject_soon() }
  @mount()
}

// What a step can do. The higher an action's weight, the more often it's picked.
table Action      | weight: Int {
  save            | 20
  delete          | 5
  read            | 5
  eject_soon      | 4
  mount           | 1
  maybe_format    | 1
  recover         | 1
  scribble        | 3
  use_wastebasket | 20
}

// The calls that a session makes. Each mix has those of the one before it.
type Mix = letters | wastebasket | renames

fn Pair.pick_action(edit self, mix: Mix) -> Action {
  actions = Action.all.filter(action => action != :use_wastebasket or mix != :letters)
  var ticket = @rng.below(actions.sum(action => action.weight))
  for action in actions {
    if ticket < action.weight { return action }
    ticket -= action.weight
  }

  panic("a ticket is less than the sum of the weights")
}

fn Pair.step(edit self, mix: Mix, can_scribble: Bool) {
  if mix == :renames { @rename() }
  match @pick_action(mix) {
    :save => @save()
    :delete => @delete()
    :read => @read()
    :eject_soon => @eject_soon()
    :mount => @mount()
    :maybe_format => if @rng.below(8) == 0 {
      @format()
      @mount()
    }
    :recover => @recover()
    :scribble => if can_scribble {
      for _ in 0..=@rng.below(3) { @scribble() }
      @recover()
    }
    :use_wastebasket => @use_wastebasket()
  }

  while @plain.disk.is_ejected() { @recover() }
  if outcome(() => @plain.free_clusters()) is :refused(_) {
    @reinsert()
    @format()
    @mount()
  }
}

fn Pair.run(edit self, steps: Int, mix: Mix, can_scribble: Bool) {
  for _ in 0..steps { @step(mix, can_scribble) }
  @read()
}

// Tables of one sector, of exactly one, of one and a bit, and of several.
const cluster_counts = [1, 9, 63, 64, 200]

// Each mix has a test of its own, so that it gets a full share of the generated inputs.
data Draw { seed: u32, size: u8, can_scribble: Bool }

fn Draw.run(self, mix: Mix, steps: Int, name_count: Int) {
  var pair = Pair.new(@seed, cluster_counts[Int(@size) % cluster_counts.size], name_count)
  pair.run(steps, mix, @can_scribble)
}

test "a session matches the plain version" (draw: Draw) {
  draw.run(:letters, steps: 40, name_count: 14)
}

test "a session that uses the wastebasket matches the plain version" (draw: Draw) {
  draw.run(:wastebasket, steps: 80, name_count: 8)
}

test "a session with renames matches the plain version" (draw: Draw) {
  draw.run(:renames, steps: 80, name_count: 8)
}

test "a long session, which leaves the chains scattered, matches the plain version" {
  set_time_limit(120s)
  (mix, steps, cluster_count, name_count) = each(
    (Mix.letters, 600, 260, 100),
    (Mix.wastebasket, 900, 8, 12),
    (Mix.wastebasket, 900, 260, 60),
    (Mix.renames, 900, 8, 12),
    (Mix.renames, 900, 260, 60),
  )

  var pair = Pair.new(each(0..3), cluster_count, name_count)
  pair.run(steps, mix, can_scribble: each(false, true))
}

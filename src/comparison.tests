import system { FileTime }
import ./contents { Pair }
import ./offsets { FileId }
import ./samples { on_day, origin, shifted }
import ./stamps { Nanos, Range, day, earliest_known, hour, minute, second }

fn identical_item(witness: Witness, is_empty: Bool = false) -> Item {
  Witness { name, times, stick_id, depot_id } = witness
  Item {
    name,
    finding: :compared(Pair { is_identical: true, times, stick_id, depot_id, is_empty }),
  }
}

fn edited_item(stick: Nanos, depot: Nanos) -> Item {
  Witness { name, times, stick_id, depot_id } = samples.witness(-1, depot, stick)
  pair = Pair { is_identical: false, times, stick_id, depot_id, is_empty: false }
  Item { name, finding: :compared(pair) }
}

fn add_identical(edit items: List<Item>, depot: Nanos, stick: Nanos) {
  items.push(identical_item(samples.witness(items.size, depot, stick)))
}

test "the identical files decide the one that differs" {
  items = shifted(hour, [1, 2, 3]).map(witness => identical_item(witness))
  edited = edited_item(on_day(4) + 50 * minute, on_day(4))
  expect compare(items + [edited], 3, Zone.new_utc()).edits.map(change => change.order)
    == [:depot_newer(Range.exactly(10 * minute))]
}

test "edited, empty and shared files are no evidence" {
  var items = List<Item>()
  for witness in shifted(0, [1, 2, 3]) {
    items.push(edited_item(witness.times.stick, witness.times.depot))
    items.push(identical_item(witness, is_empty: true))
    items.push(identical_item(Witness { ..witness, stick_id: witness.depot_id }))
  }

  expect compare(items, 1, Zone.new_utc()).model.offsets.is_empty()
}

test "the earliest known time and the latest that a disk can store are judged like any others" {
  latest = stamps.stamp_of(FileTime.from_seconds(Int.max_value(), 999_999_999))
  start = each(earliest_known, latest - 9 * day)
  var items = List<Item>()
  for number in 1..=3 {
    add_identical(edit items, start + on_day(number), start + on_day(number) + hour)
  }

  items.push(edited_item(start + on_day(4) + 50 * minute, start + on_day(4)))
  items.push(edited_item(earliest_known, latest))
  items.push(edited_item(latest, earliest_known))
  verdicts = compare(items, 3, samples.london()).edits.map(change => change.order)
  expect verdicts is [:depot_newer(_), :depot_newer(_), :stick_newer(_)]
}

fn unknown_times() -> List<Nanos> {
  [stamps.stamp_of(FileTime.from_seconds(Int.min_value())), 0, earliest_known - 1]
}

test "an unknown time is the reason that's given, even if the other time is a copy's" {
  (unknown, copied_at) = (each(unknown_times()), on_day(9) + 77 * second)
  var items = List<Item>()
  for number in 1..=3 {
    add_identical(edit items, on_day(number), copied_at)
    add_identical(edit items, copied_at, on_day(number))
  }

  items.push(edited_item(unknown, copied_at))
  items.push(edited_item(copied_at, unknown))
  items.push(edited_item(unknown, unknown))
  expect compare(items, 3, samples.london()).edits.filter_map(change => change.distrust)
    == [:unknown(:stick), :unknown(:depot), :both_unknown]
}

test "an identical file with an unknown time shows neither an offset nor a copy" {
  unknown = each(unknown_times())
  (depot, stick) = each((unknown, on_day(9)), (on_day(5), unknown), (unknown, unknown))
  var items: List<Item> = [edited_item(on_day(9), on_day(5))]
  add_identical(edit items, depot, stick)
  compared = compare(items, 1, Zone.new_utc())
  expect compared.model.offsets.is_empty() and compared.edits[0].order is :stick_newer(_)
}

// A world in which the truth is known. The stick's clock has an offset for each 150 days.
type Rounding = kept | down | up | nearest
type Quarters = Int where -8 <= it <= 8
type Instant = Int where 0 <= it < 450 * 86_400_000
type Lead = Int where -8000 <= it <= 8000

data World { quarters: [Quarters; 3], rounding: Rounding }

fn Rounding.apply(self, time: Nanos) -> Nanos {
  step = 2 * second
  match self {
    :kept => time
    :down => time.floor_div(step) * step
    :up => (time + step - 1).floor_div(step) * step
    :nearest => (time + second).floor_div(step) * step
  }
}

fn World.on_stick(self, time: Nanos) -> Nanos {
  @rounding.apply(time + i128(@quarters[Int((time - origin) / (150 * day))]) * 15 * minute)
}

fn millis(count: Int) -> Nanos { i128(count) * 1_000_000 }

fn instant(ms: Int) -> Nanos { origin + millis(ms) }

// `true_lead` is how much later the stick's edit was. A lead of `clear_from` can't be unclear, and
// one that's 6 seconds more has to get a verdict.
fn expect_right(verdict: Order, true_lead: Nanos, clear_from: Nanos) {
  expect match verdict {
    :stick_newer(range) => 0 < range.low <= true_lead <= range.high
    :depot_newer(range) => 0 < range.low <= -true_lead <= range.high
    :too_close => true_lead.abs() < clear_from + 6 * second
    :unclear => true_lead.abs() < clear_from
  }
}

test "if each season left a file, the verdict is never wrong" (
  world: World,
  more_files: List<Instant>,
  edited_ms: Instant,
  lead: Lead,
) {
  times = [origin, on_day(200), origin + 450 * day - 1] + more_files.map(instant)
  var items = List<Item>()
  for id, time in times {
    items.push(identical_item(samples.witness(id, time, world.on_stick(time))))
  }

  // Edits close to a change of season are the hardest.
  edited = origin + each(millis(edited_ms), 150 * day - minute, 150 * day, 300 * day + minute)
  true_lead = i128(lead) * each(1_000_000, second, hour)
  items.push(edited_item(world.on_stick(edited), edited - true_lead))

  verdict = compare(items, each(1, 3), Zone.new_utc()).edits[0].order
  expect_right(verdict, true_lead, 29 * hour - 6 * second)
}

fn on_stick_in(local: Zone, time: Nanos) -> Nanos {
  moment = stamps.moment_of(time) else panic("a time outside the calendar")
  time + i128(local.offset_at(moment).seconds) * second
}

fn on_london_stick(time: Nanos) -> Nanos { on_stick_in(samples.london(), time) }

test "if the stick follows the local clocks, the verdict is right even in an unseen season" (
  files: List<Instant>,
  edited_ms: Instant,
  lead: Lead,
) {
  // The clocks go forward at 01:00 on day 87, and back on day 297.
  change = origin + each(87, 297) * day + hour
  times = [change + each(-day, -1, 0, day)] + files.map(instant)
  var items = List<Item>()
  for id, time in times {
    items.push(identical_item(samples.witness(id, time, on_london_stick(time))))
  }

  edited = each(instant(edited_ms), change - 30 * minute, change + 30 * minute)
  true_lead = i128(lead) * second
  items.push(edited_item(on_london_stick(edited), edited - true_lead))

  verdict = compare(items, 1, samples.london()).edits[0].order
  expect_right(verdict, true_lead, 2 * hour + 4 * second)
}

type SummerDays = Int where 1 <= it <= 300

test "if the stick follows the local clocks, the verdict is right however short a season is" (
  summer: SummerDays,
  files: List<Instant>,
  edited_ms: Instant,
  lead: Lead,
) {
  local = zone.parse_posix("WIN0SUM,J50,J{50 + summer}") else panic("a bad rule")
  var items = List<Item>()
  for time in [on_day(47), on_day(48), on_day(50 + summer)] + files.map(instant) {
    add_identical(edit items, time, on_stick_in(local, time))
  }

  (edited, true_lead) = (each(instant(edited_ms), on_day(49) + 12 * hour), i128(lead) * second)
  items.push(edited_item(on_stick_in(local, edited), edited - true_lead))

  expect_right(compare(items, each(1, 3), local).edits[0].order, true_lead, 2 * hour + 8 * second)
}

// Within four years, in milliseconds.
type LongInstant = Int where 0 <= it < 1461 * 86_400_000
type YearNumber = Int where 0 <= it < 4

fn next_change(local: Zone, after: Nanos) -> Nanos {
  moment = stamps.moment_of(after) else panic("a time outside the calendar")
  millis((local.next_change(moment) else panic("a zone with no seasons")).ms())
}

test "once both seasons have left a file, the verdict is right at a depot that keeps UTC" (
  files: List<LongInstant>,
  year: YearNumber,
  edited_ms: LongInstant,
  lead: Lead,
) {
  change = next_change(samples.london(), on_day(365 * year + each(0, 180)))
  last_file = change - each(1, 10 * day)
  var items = List<Item>()
  for time in [on_day(20), on_day(200), last_file - day, last_file] + files.map(instant) {
    add_identical(edit items, time, on_london_stick(time))
  }

  edited = each(instant(edited_ms), change + 30 * minute, change + 20 * day, change - 365 * day)
  true_lead = i128(lead) * second
  items.push(edited_item(on_london_stick(edited), edited - true_lead))

  verdict = compare(items, each(1, 3), Zone.new_utc()).edits[0].order
  expect_right(verdict, true_lead, 2 * hour + 8 * second)
}

// More worlds, in which a crew's laptop may be set to anything. `drift` is how far its clock is
// past a quarter hour, in milliseconds. `SlightDrift` has the drifts that this leaves out.
type Drift = Int where 6000 <= it <= 894_000
type Days = Int where -400 <= it <= 400
type SeasonInstant = Int where 0 <= it <= 90 * 86_400_000
type SeasonFiles = List<SeasonInstant> where it.size <= 20

data Laptop { quarters: Quarters, drift: Drift?, rounding: Rounding }

fn Laptop.shift(self) -> Nanos { i128(@quarters) * 15 * minute + millis(@drift else 0) }

fn Laptop.stamp(self, time: Nanos) -> Nanos { @rounding.apply(time + @shift()) }

test "an irregular offset gives the right verdict, even if the date is wrong" (
  laptop: Laptop,
  drift: Drift,
  days: Days,
  more_files: SeasonFiles,
  edited_ms: SeasonInstant,
  lead: Lead,
) {
  (crew, wrong_date) = (Laptop { ..laptop, drift }, i128(days) * day)
  var items = List<Item>()
  for time in [on_day(30), on_day(45), on_day(60)] + more_files.map(instant) {
    add_identical(edit items, time, crew.stamp(time + wrong_date))
  }

  // The second edit is far from all of the evidence.
  (edited, doubt) = each((instant(edited_ms), 20 * second), (on_day(300), hour + 20 * second))
  true_lead = i128(lead) * each(1_000_000, second)
  items.push(edited_item(crew.stamp(edited + wrong_date), edited - true_lead))

  expect_right(compare(items, each(1, 3), Zone.new_utc()).edits[0].order, true_lead, doubt)
}

test "with two clocks in use at once, the verdict is right whichever made the edit" (
  usual: Laptop,
  spare: Laptop,
  usual_files: SeasonFiles,
  spare_files: SeasonFiles,
  edited_ms: SeasonInstant,
  lead: Lead,
) {
  var items = List<Item>()
  for time in [on_day(30), on_day(45), on_day(60)] + usual_files.map(instant) {
    add_identical(edit items, time, usual.stamp(time))
  }

  // The spare may have too few files to be adopted.
  for time in [on_day(40), on_day(50)] + spare_files.map(instant) {
    add_identical(edit items, time, spare.stamp(time))
  }

  edited = each(instant(edited_ms), on_day(-5), on_day(95))
  true_lead = i128(lead) * each(1_000_000, second)
  items.push(edited_item(each(usual, spare).stamp(edited), edited - true_lead))

  change = compare(items, 3, Zone.new_utc()).edits[0]
  doubt = (usual.shift() - spare.shift()).abs() + 20 * second

  // A batch of files from an irregular clock that isn't adopted looks like a copy.
  looks_copied = change.distrust is some(:copied(_)) and spare.drift is not none
  expect_right(change.order, true_lead, if looks_copied { day } else { doubt })
}

// Another name for a file. On a side where it isn't a hard link, it's a copy that kept its time.
type Link = on_stick | at_depot | on_both
type FileNumber = Int where 0 <= it < 4
type Links = List<(FileNumber, Link)> where it.size <= 20

test "hard links neither adopt an offset nor change a verdict" (
  laptop: Laptop,
  last_file: FileNumber,
  links: Links,
  lead: Lead,
) {
  files =
    List.filled_by(last_file + 1, id => samples.witness(id, on_day(id), laptop.stamp(on_day(id))))
  var linked = List<Witness>()
  for at, (number, link) in links {
    var file = copy files[number % files.size]
    if link is :at_depot { file.stick_id = FileId { device: 1, inode: 100 + at } }
    if link is :on_stick { file.depot_id = FileId { device: 2, inode: 100 + at } }
    linked.push(file)
  }

  edited = edited_item(laptop.stamp(on_day(9)), on_day(9) - i128(lead) * second)
  alone = compare(files.map(file => identical_item(file)) + [edited], 3, Zone.new_utc())
  all = each(files + linked, linked + files)
  compared = compare(all.map(file => identical_item(file)) + [edited], 3, Zone.new_utc())
  [offset] = compared.model.offsets else panic("expected one offset")
  expect offset.support.size <= Set.of(all.map(file => file.stick_id)).size
  expect offset.support.size <= Set.of(all.map(file => file.depot_id)).size
  expect offset.support.size == files.size and offset.is_adopted() == (files.size >= 3)
  expect compared.edits == alone.edits
}

type SlightDrift = Int where -6000 <= it <= 6000

test "a clock that's within rounding of a zone's never gives a wrong verdict" (
  rounding: Rounding,
  depot_rounding: Rounding,
  drift: SlightDrift,
  more_files: SeasonFiles,
  edited_ms: SeasonInstant,
  lead: Lead,
) {
  shift = hour + millis(drift)
  var items = List<Item>()
  for time in [on_day(30), on_day(45), on_day(60)] + more_files.map(instant) {
    add_identical(edit items, depot_rounding.apply(time), rounding.apply(time + shift))
  }

  (edited, true_lead) = (instant(edited_ms), millis(lead))
  items.push(edited_item(rounding.apply(edited + shift), depot_rounding.apply(edited - true_lead)))

  match compare(items, 3, Zone.new_utc()).edits[0].order {
    :stick_newer(_) => expect true_lead > 0
    :depot_newer(_) => expect true_lead < 0
    :too_close | :unclear => {}
  }
}

// How long before a copy a file was saved, in seconds.
type Age = Int where 60 <= it <= 30 * 86_400

test "a file that was touched never leads to a wrong verdict" (
  laptop: Laptop,
  saved_ms: SeasonInstant,
  age: Age,
  side: Side,
  edited_ms: Instant,
  lead: Lead,
) {
  var items = List<Item>()
  for number in 1..=3 {
    add_identical(edit items, on_day(number), laptop.stamp(on_day(number)))
  }

  (saved, touched) = (instant(saved_ms), instant(saved_ms) + i128(age) * second)
  (stick, depot) = if side is :stick { (touched, saved) } else { (saved, touched) }

  // Such a file can't be told from one that kept its time, in a zone or in the laptop's summer.
  shift = laptop.stamp(stick) - depot
  if (shift + 4 * second).floor_mod(15 * minute) <= 8 * second { return }
  if ((shift - laptop.shift()).abs() - hour).abs() <= 8 * second { return }
  add_identical(edit items, depot, laptop.stamp(stick))

  // Long after the files, the crew's clock may be in another season.
  edited = each(instant(edited_ms), saved + day)
  change = if edited > on_day(50) { each(-hour, 0, hour) } else { 0 }
  true_lead = i128(lead) * each(second, hour)
  items.push(edited_item(laptop.stamp(edited + change), edited - true_lead))

  verdict = compare(items, each(1, 3), Zone.new_utc()).edits[0].order
  if verdict is not (:too_close | :unclear) { expect_right(verdict, true_lead, 0) }
}

test "a time that a copy stamped gives no verdict" (
  laptop: Laptop,
  has_kept_files: Bool,
  side: Side,
  ages: [Age; 3],
  lead: Lead,
  min_files: MinFiles,
) {
  var items = List<Item>()
  if has_kept_files {
    for number in 1..=3 {
      add_identical(edit items, on_day(number), laptop.stamp(on_day(number)))
    }
  }

  // The copy takes a second for each file, and stamps it by the clock of the side that it goes to.
  copied_at = on_day(40)
  for at, age in ages {
    (saved, copied) = (copied_at - i128(age) * second, copied_at + i128(at) * second)
    (stick, depot) = if side is :stick { (copied, saved) } else { (saved, copied) }

    // Such a file can't be told from one that kept its time in another zone.
    if (laptop.stamp(stick) - depot + 2 * second).floor_mod(15 * minute) <= 4 * second { return }
    add_identical(edit items, depot, laptop.stamp(stick))
  }

  (copied, other) = (copied_at + 3 * second, copied_at - i128(lead) * each(second, hour))
  (stick, depot) = if side is :stick { (copied, other) } else { (other, copied) }
  items.push(edited_item(laptop.stamp(stick), depot))

  change = compare(items, each(1, 2, 3, min_files), Zone.new_utc()).edits[0]
  expect change.order is :unclear and change.distrust is some(:copied(_))
}

// How long a copy took to get from one file to another, in seconds.
type Pause = Int where -58 <= it <= 58

test "a stale file doesn't win by a copy, however small or slow" (
  laptop: Laptop,
  has_kept_files: Bool,
  side: Side,
  age: Age,
  pause: Pause,
  lead: Lead,
  min_files: MinFiles,
) {
  var items = List<Item>()
  if has_kept_files {
    for number in 1..=3 {
      add_identical(edit items, on_day(number), laptop.stamp(on_day(number)))
    }
  }

  // The one identical file in the copy is so old that no offset could make it the later.
  copied = on_day(40)
  saved = copied - 29 * hour - i128(age) * second
  (stamped, other) = (copied + i128(pause) * second, copied - i128(lead) * each(second, hour))
  if side is :stick {
    add_identical(edit items, saved, laptop.stamp(copied))
    items.push(edited_item(laptop.stamp(stamped), other))
  } else {
    add_identical(edit items, copied, laptop.stamp(saved))
    items.push(edited_item(laptop.stamp(other), stamped))
  }

  change = compare(items, each(1, 2, 3, min_files), Zone.new_utc()).edits[0]
  expect change.order is :unclear and change.distrust is some(:copied(_))
}

// A copy's time for each file, in milliseconds, and the file that it reaches on a quarter hour.
type Pace = Int where 100 <= it <= 20_000
type CopyIndex = Int where 0 <= it < 120
type Delay = Int where 4 <= it <= 104

test "however fast a copy is and whenever it starts, it gives no offset and no wrong verdict" (
  side: Side,
  pace: Pace,
  on_the_quarter: CopyIndex,
  quarters: Delay,
  rounding: Rounding,
  has_kept_files: Bool,
  lead: Lead,
) {
  // Every clock is right.
  var items = List<Item>()
  if has_kept_files {
    for number in 1..=3 { add_identical(edit items, on_day(number), on_day(number)) }
  }

  saved = on_day(4) + 300_000_000
  for number in 0..120 {
    copied = saved + i128(quarters) * 15 * minute + millis((number - on_the_quarter) * pace)
    (stick, depot) = if side is :stick { (copied, saved) } else { (saved, copied) }
    add_identical(edit items, depot, rounding.apply(stick))
  }

  true_lead = i128(lead) * second
  items.push(edited_item(rounding.apply(on_day(7)), on_day(7) - true_lead))

  compared = compare(items, each(2, 3), Zone.new_utc())
  expect compared.model.offsets.all(offset => not offset.is_adopted() or offset.range.low == 0)
  expect_right(compared.edits[0].order, true_lead, 27 * hour)
}

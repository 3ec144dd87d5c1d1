// A panel's monitor takes its rounds in order, and gives one verdict on each.

part proofs/fresh_starts, proofs/lots, proofs/one_level, proofs/panel_monitors

import ./charts { Chart, OnMissing, Rule }
import ./monitors { Outcome, Verdict, is_nan, verdict_for }
import ./panels { AfterRejection, InvalidPanel, Level, Panel, PanelPattern, PanelRule }
import ./patterns { Pattern, Reading, all_move, is_trend, size_of_window }
import ./zones { Region, Zones }

// The position is that of the reading's round, and the level is a place in the panel, from 0.
pub data LevelReading { position: Size, level: Size, value: F64 }

// The readings are in order by round and then by level.
pub data PanelFiring { rule: PanelRule, readings: List<LevelReading> }

// The firings are in the order of the panel's rules, and then of the levels that set them off.
pub data RoundOutcome {
  position: Size,
  values: List<F64?>,
  verdict: Verdict,
  firings: List<PanelFiring>,
}

pub data InvalidRound { position: Size, flaw: RoundFlaw }
pub type RoundFlaw = wrong_reading_count(expected: Size) | not_a_number(level: Size)

pub InvalidRound is Shown {
  fn text(self) -> Text {
    "the round at position {@position} " + match @flaw {
      :wrong_reading_count(expected) => "doesn't have {expected.with_noun("reading", "readings")}"
      :not_a_number(level) => "has a reading that isn't a number, for level {level}"
    }
  }
}

pub data NoSuchLevel { level: Int }

pub NoSuchLevel is Shown {
  fn text(self) -> Text { "the panel has no level at place {@level}" }
}

// The latest readings of each sequence that a rule judges, oldest first. A rule for each level has
// a window for every level, and any other has just one. A trend's readings all came under the same
// zones.
type Windows = List<List<Marked>>

// A reading is judged against its level's zones just once, as it comes, and keeps that mark.
data Marked { reading: LevelReading, mark: Mark }

// Whether a reading is in a rule's region. Readings only count together if their marks are equal,
// so a rule about the same side has one for each side.
type Mark = miss | hit | hit_above | hit_below

pub type PanelMonitor {
  pub readonly panel: Panel,
  pub readonly next_position: Size = 0,
  windows: List<Windows>,                                          // For each of the panel's rules.
  pub readonly log: ProofOnly<List<List<F64?>>> = proof_only([]),  // Every round so far.
  pub readonly lots: ProofOnly<Lots>,                              // Every level's zones so far.

  // The zones that a level's latest kept reading came under, if it has different ones now. Its next
  // reading then starts its trends again.
  former_zones: Map<Size, Zones> = Map(),

  // The position at which it was last told to start afresh, or 0 if it never was.
  pub readonly since: ProofOnly<Size> = proof_only(0),
}
  claim @since <= @log.size == @next_position
  claim every values in @log { values.size == @panel.levels.size }
  claim @lots.have_led_to(@panel.levels, @next_position)
  claim all_hold(@windows, @panel, @lots, kept_of(@panel, @lots, @since, @log))
  claim are_former(@former_zones, @panel.levels, @lots, kept_of(@panel, @lots, @since, @log))

pub fn PanelMonitor.new(take panel: Panel) -> PanelMonitor {
  claim identical(result.panel, old panel) and result.log.size == 0 and result.since == 0
  claim identical(result.lots, unchanged(result.panel.levels))

  windows = empty_windows(panel)
  spec lots = unchanged(panel.levels)
  PanelMonitor { panel, windows, lots: proof_only(lots) }
}

fn empty_windows(panel: Panel) -> List<Windows> {
  claim every lots: Lots { all_hold(result, panel, lots, []) }

  panel.rules.map(rule => {
    sequences = if rule.pattern is :each_level(_) { panel.levels.size } else { 1 }
    List.filled(sequences, List<Marked>())
  })
}

// Judges the next round, which has a reading for each level in turn, or none if that's missing.
pub fn PanelMonitor.add(edit self, values: [F64?]) -> RoundOutcome fails InvalidRound {
  claim fails == is_bad(values, @panel)
  claim if fails InvalidRound { position, .. } { position == @log.size }
  claim if fails { identical(self, old self) }
  claim if succeeds {
    identical(@log, old @log + [values]) and is_right(result, @panel, @lots, @since, @log)
  }

  claim identical(@panel, old @panel) and identical(@lots, old @lots) and @since == old @since

  if flaw_in(values, @panel) is some(flaw) { fail InvalidRound { position: @next_position, flaw } }
  @judge(values)
}

// Judges each of the rounds in turn. If any of them is refused, none of them is taken.
pub fn PanelMonitor.add_all(edit self, rounds: [List<F64?>]) -> List<RoundOutcome>
    fails InvalidRound {
  claim fails == any values in rounds { is_bad(values, @panel) }
  claim if fails InvalidRound { position, .. } {
    rounds.find_where(values => is_bad(values, @panel)) == position - @log.size
  }

  claim if fails { identical(self, old self) }
  claim if succeeds {
    identical(@log, old @log + rounds) and result.size == rounds.size
  }

  claim if succeeds {
    every at, outcome in result {
      is_right(outcome, @panel, @lots, @since, old @log + rounds[..at + 1])
    }
  }

  claim identical(@panel, old @panel) and identical(@lots, old @lots) and @since == old @since

  for at, values in rounds {
    if flaw_in(values, @panel) is some(flaw) {
      fail InvalidRound { position: @next_position + at, flaw }
    }
  }

  var outcomes = List<RoundOutcome>()
  for done, values in rounds {
    // Each round so far has been taken, and has its outcome.
    invariant identical(@log, old @log + rounds[..done]) and outcomes.size == done

    outcomes.push(@judge(values))
  }

  outcomes
}

// Gives the level at this place, from 0, new zones from the next round on. Its earlier readings
// still count, as they were judged when they came, so no run is lost. But a trend never spans
// readings that came under different zones.
pub fn PanelMonitor.change_zones(edit self, level: Int, take zones: Zones)
    fails NoSuchLevel | InvalidPanel {
  spec before = old @panel
  spec has_level = 0 <= level < before.levels.size
  spec wanted = with_zones(before.levels, level, old zones)

  claim succeeds == (has_level and every rule in before.rules { rule.pattern.suits(wanted) })
  claim (fails NoSuchLevel { .. }) == not has_level
  claim never fails InvalidPanel.no_levels
  claim if fails InvalidPanel.unusable_rule(index, name, _) {
    before.rules.find_where(rule => not rule.pattern.suits(wanted)) == index
      and name == before.rules[index].name
  }

  claim if fails { identical(self, old self) }
  claim if succeeds {
    identical(@panel.levels, wanted)
      and @panel.rules == before.rules
      and @panel.after_rejection == before.after_rejection
      and identical(@lots, (old @lots).after(ZoneChange {
        position: @log.size,
        level,
        zones: old zones,
      }))
  }

  // It isn't a round, and no reading or gap is forgotten or brought back.
  claim identical(@log, old @log) and @since == old @since
  claim identical(kept_of(@panel, @lots, @since, @log), kept_of(before, old @lots, @since, @log))

  if not (0 <= level < @panel.levels.size) { fail NoSuchLevel { level } }
  spec change = ZoneChange { position: @next_position, level, zones }
  former = @former_zones.get(level) else @panel.levels[level].zones
  var levels = @panel.levels
  levels[level].zones = zones
  @panel = Panel.new(levels, copy @panel.rules, @panel.after_rejection)
  if former == zones { _ = @former_zones.swap_remove(level) } else { @former_zones[level] = former }
  proof past_stands(before, @panel, @lots, change, @since, @log)
  proof marks_stand(@windows, before, @lots, change, kept_of(before, @lots, @since, @log))
  @lots = proof_only(@lots.after(change))
}

// Makes every rule forget all readings and gaps so far, on every level. This is the way out for a
// panel that drops rejected rounds and has come to reject them all.
pub fn PanelMonitor.start_afresh(edit self) {
  claim @since == @log.size and kept_of(@panel, @lots, @since, @log).size == 0

  // It isn't a round, and the latest zones stay.
  claim identical(@log, old @log) and identical(@panel, old @panel) and identical(@lots, old @lots)

  @windows = empty_windows(@panel)
  @since = proof_only(@next_position)
}

fn flaw_in(values: [F64?], panel: Panel) -> RoundFlaw? {
  if values.size != panel.levels.size { return :wrong_reading_count(panel.levels.size) }
  :not_a_number(try values.find_where(is_nan))
}

fn PanelMonitor.judge(edit self, values: [F64?]) -> RoundOutcome {
  proved require values.size == @panel.levels.size

  claim identical(@log, old @log + [values])
    and identical(@panel, old @panel)
    and identical(@lots, old @lots)
    and @since == old @since
  claim is_right(result, @panel, @lots, @since, @log)

  spec kept = kept_of(@panel, @lots, @since, @log)
  spec round = entries_of(@next_position, values)
  position = @next_position
  var windows = copy @windows, firings = List<PanelFiring>()
  for i, rule in @panel.rules {
    invariant identical(as_due(firings), all_due(@panel.rules[..i], @lots, kept, round))
    invariant windows.size == @windows.size
    invariant every j, each in @panel.rules {
      if j < i {
        hold(windows[j], each, @panel.levels.size, @lots, kept + round)
      } else {
        identical(windows[j], @windows[j])
      }
    }

    firings.append(
      try_rule(
        rule,
        @panel.levels,
        @former_zones,
        edit windows[i],
        position,
        values,
        @lots,
        proof_only(kept),
      )
    )
  }

  verdict = verdict_for(firings, firing => firing.rule.severity)
  match if verdict is :reject { @panel.after_rejection } else { AfterRejection.keep } {
    :keep => {
      @windows = windows
      if not @former_zones.is_empty() { @former_zones.retain((level, _) => values[level] is none) }
      proof former_zones_end(
        old @former_zones,
        @former_zones,
        @panel.levels,
        @lots,
        kept,
        position,
        values,
      )
    }
    :drop => {}
    :start_afresh => @windows = empty_windows(@panel)
  }

  @next_position += 1
  @log = proof_only(@log + [values])
  RoundOutcome { position, values, verdict, firings }
}

// Moves the rule's windows on by a round, and tries it on each of the round's readings.
fn try_rule(
  rule: PanelRule,
  levels: [Level],
  former_zones: Map<Size, Zones>,
  edit windows: Windows,
  position: Size,
  values: [F64?],
  lots: ProofOnly<Lots>,
  kept: ProofOnly<List<Entry>>,
) -> List<PanelFiring> {
  proved require values.size == levels.size and levels.size >= 1 and rule.pattern.suits(levels)
  proved require lots.are_at(position, levels) and hold(windows, rule, levels.size, lots, kept)
  proved require are_former(former_zones, levels, lots, kept)
  proved require every entry in kept { entry.position < position and entry.level < levels.size }

  spec round = entries_of(position, values)

  claim hold(windows, rule, levels.size, lots, kept + round)
  claim identical(as_due(result), due(rule, lots, kept, round))

  pattern = match rule.pattern {
    :each_level(pattern) | :across_levels(pattern) | :this_round(pattern) => pattern
    :spread(line) => {
      readings = spread_beyond(line, levels, position, values, lots) else return []
      return [PanelFiring { rule, readings }]
    }
  }

  if rule.pattern is :this_round(_) { windows[0].clear() }
  may_start_again = pattern is :trend(_, _) and not former_zones.is_empty()
  var firings = List<PanelFiring>()
  proof run_is_from_entries(kept, :of_round(position), rule.on_missing)
  for level, entry in values {
    invariant identical(as_due(firings), due_along(rule, pattern, lots, kept, round[..level]))
    invariant windows.size == (old windows).size
    invariant every lane, window in windows {
      is_window_for(
        window,
        pattern,
        lots,
        window_of(rule, pattern, position, lane, kept + round[..level]),
      )
    }

    spec entries = kept + round[..level + 1]
    prove identical(entries[..entries.size - 1], kept + round[..level])
    edit window = windows[if rule.pattern is :each_level(_) { level } else { 0 }]
    if entry is some(value) {
      spec before = window
      if may_start_again and former_zones.has(level) { window.clear() }
      if window.size == pattern.window() { window.remove(0) }
      mark = mark_of(pattern, levels[level].zones, value)
      window.push(Marked { reading: LevelReading { position, level, value }, mark })
      prove if pattern is :trend(_, _) {
        is_window_for(window, pattern, lots, window_of(rule, pattern, position, level, entries))
      } by {
        level_in_round(kept, position, values, level, level, rule.on_missing)
        run_ends_with_latest(kept, :of_level(level), rule.on_missing)
        trend_moves_on(
          before,
          window,
          pattern,
          lots,
          run_of(kept, :of_level(level), rule.on_missing),
          LevelReading { position, level, value },
          former_zones.get(level),
          levels[level].zones,
        )
      }

      proof marks_decide(window, pattern, lots, window_of(rule, pattern, position, level, entries))
      if responsible(pattern, window) is some(readings) {
        firings.push(PanelFiring { rule, readings })
      }
    } else if rule.on_missing is :break_run {
      window.clear()
    }
  }

  firings
}

fn mark_of(pattern: Pattern, zones: Zones, value: F64) -> Mark {
  // A trend has no region.
  (:run(_, region) | :zone(_, _, region)) = pattern else return :miss
  :same_side(line) = region else return if zones.is_in(region, value) { :hit } else { :miss }
  if zones.is_in(:above(line), value) { return :hit_above }
  if zones.is_in(:below(line), value) { :hit_below } else { :miss }
}

// If the window's newest reading completes the pattern, returns the readings responsible.
fn responsible(pattern: Pattern, window: [Marked]) -> List<LevelReading>? {
  proved require window.size <= size_of_window(pattern)

  claim (result is not none) == marks_complete(pattern, window)
  claim if result is some(cited) { identical(cited, marks_involve(pattern, window)) }

  mark = (try window.last()).mark
  match pattern {
    :run(count, _) => {
      if mark is :miss or window.size < count { return none }
      if not window.all(each => each.mark == mark) { return none }
      window.map(each => each.reading)
    }
    :zone(count, _, _) => {
      if mark is :miss or window.count(each => each.mark == mark) < count { return none }
      window.filter_map(each => if each.mark == mark { each.reading } else { none })
    }
    :trend(count, direction) => {
      if window.size < count { return none }
      readings =
        window.map(each => Reading { position: each.reading.position, value: each.reading.value })
      if is_trend(direction, readings) { window.map(each => each.reading) } else { none }
    }
  }
}

// If the round has readings beyond the line on both sides, returns all those that are beyond it.
fn spread_beyond(
  line: Size,
  levels: [Level],
  position: Size,
  values: [F64?],
  lots: ProofOnly<Lots>,
) -> List<LevelReading>? {
  proved require values.size == levels.size and lots.are_at(position, levels)

  spec round = entries_of(position, values)

  claim (result is not none) == is_spread(line, lots, round)
  claim if result is some(cited) { identical(cited, all_beyond(line, lots, round)) }

  var beyond = List<LevelReading>()
  for level, entry in values {
    invariant identical(beyond, all_beyond(line, lots, round[..level]))

    if entry is some(value) and levels[level].zones.is_in(:either_side(line), value) {
      beyond.push(LevelReading { position, level, value })
    }
  }

  proof run_is_from_entries(round, :of_all, :bridge)
  prove every r in beyond { r.position == position and r.level < levels.size }
  prove every r in beyond {
    r.is_in(:above(line), levels) == lies_in(lots, :above(line), r)
  }

  prove every r in beyond {
    r.is_in(:below(line), levels) == lies_in(lots, :below(line), r)
  }

  has_high = beyond.any(r => r.is_in(:above(line), levels))
  has_low = beyond.any(r => r.is_in(:below(line), levels))
  if has_high and has_low { beyond } else { none }
}

fn LevelReading.is_in(self, region: Region, levels: [Level]) -> Bool {
  levels[@level].zones.is_in(region, @value)
}

// The claims are written in terms of these definitions, which are never compiled. A log is every
// round that a monitor has been given, up to and including the one that's being judged. `since` is
// the position at which it was last told to start afresh.

pub spec fn is_bad(values: [F64?], panel: Panel) -> Bool {
  values.size != panel.levels.size
    or any value in values { value is some(number) and number.is_nan() }
}

pub spec fn is_right(
  outcome: RoundOutcome,
  panel: Panel,
  lots: Lots,
  since: Int,
  log: [List<F64?>],
) -> Bool {
  since <= outcome.position == log.size - 1
    and identical(outcome.values, log[outcome.position])
    and identical(as_due(outcome.firings), due_at_end(panel, lots, since, log))
    and outcome.verdict == most_severe(as_due(outcome.firings))
}

// The levels that a monitor began with, and each change of zones that it has accepted, in order.
pub spec data Lots { first: List<Level>, changes: List<ZoneChange> }

// The position is that of the round that came next.
pub spec data ZoneChange { position: Int, level: Int, zones: Zones }

pub spec fn unchanged(levels: [Level]) -> Lots { Lots { first: levels, changes: [] } }

pub spec fn Lots.after(self, change: ZoneChange) -> Lots {
  Lots { first: @first, changes: @changes + [change] }
}

// The zones that the level's reading at this position is judged by. The latest change stands.
pub spec fn Lots.zones_at(self, position: Int, level: Int) -> Zones? {
  latest = @changes.last_where(change => change.level == level and change.position <= position)
  if latest is some(change) { change.zones } else { @first.get(level)?.zones }
}

pub spec fn Lots.zones_of(self, reading: LevelReading) -> Zones? {
  @zones_at(reading.position, reading.level)
}

spec fn Lots.are_at(self, position: Int, levels: [Level]) -> Bool {
  every place, level in levels { identical(@zones_at(position, place), some(level.zones)) }
}

// Whether these levels judge every round from this position on.
spec fn Lots.have_led_to(self, levels: [Level], position: Int) -> Bool {
  every later: Int {
    if later >= position { @are_at(later, levels) }
  }
}

spec fn with_zones(levels: [Level], place: Int, zones: Zones) -> [Level] {
  range_list(0, levels.size).map(i => Level {
    name: levels[i].name,
    zones: if i == place { zones } else { levels[i].zones },
  })
}

// A level's place in a round, with its reading unless that's missing.
pub spec data Entry { position: Int, level: Int, value: F64? }

// A firing that's called for.
pub spec data Due { rule: PanelRule, readings: List<LevelReading> }

pub spec fn as_due(firings: [PanelFiring]) -> [Due] {
  firings.map(firing => Due { rule: firing.rule, readings: firing.readings })
}

pub spec fn most_severe(firings: [Due]) -> Verdict {
  if any firing in firings { firing.rule.severity is :reject } { return :reject }
  if any firing in firings { firing.rule.severity is :warn } { :warn } else { :accept }
}

pub spec fn entries_of(position: Int, values: [F64?]) -> [Entry] {
  range_list(0, values.size).map(level => Entry { position, level, value: values[level] })
}

// The entries of the log that the round after it may use.
pub spec fn kept_of(panel: Panel, lots: Lots, since: Int, log: [List<F64?>]) -> [Entry] {
  claim every entry in result {
    0 <= entry.position < log.size
      and 0 <= entry.level < log[entry.position].size
      and identical(entry.value, log[entry.position][entry.level])
  }

  if log.size <= since { return [] }
  values = log.last() else return []
  kept = kept_of(panel, lots, since, log[..log.size - 1])
  round = entries_of(log.size - 1, values)
  if most_severe(all_due(panel.rules, lots, kept, round)) is not :reject { return kept + round }

  match panel.after_rejection {
    :keep => kept + round
    :drop => kept
    :start_afresh => []
  }
}

// The firings of the log's last round.
pub spec fn due_at_end(panel: Panel, lots: Lots, since: Int, log: [List<F64?>]) -> [Due] {
  values = log.last() else return []
  kept = kept_of(panel, lots, since, log[..log.size - 1])
  all_due(panel.rules, lots, kept, entries_of(log.size - 1, values))
}

pub spec fn all_due(rules: [PanelRule], lots: Lots, kept: [Entry], round: [Entry]) -> [Due] {
  rules.flat_map(rule => due(rule, lots, kept, round))
}

pub spec fn due(rule: PanelRule, lots: Lots, kept: [Entry], round: [Entry]) -> [Due] {
  match rule.pattern {
    :each_level(pattern) | :across_levels(pattern) | :this_round(pattern) => {
      due_along(rule, pattern, lots, kept, round)
    }
    :spread(line) if is_spread(line, lots, round) => [
      Due { rule, readings: all_beyond(line, lots, round) },
    ]
    :spread(_) => []
  }
}

// A rule is tried on each of the round's readings in turn.
pub spec fn due_along(
  rule: PanelRule,
  pattern: Pattern,
  lots: Lots,
  kept: [Entry],
  round: [Entry],
) -> [Due] {
  newest = round.last() else return []
  earlier = due_along(rule, pattern, lots, kept, round[..round.size - 1])
  window = window_of(rule, pattern, newest.position, newest.level, kept + round)
  if newest.value is none or not completes(pattern, lots, window) { return earlier }
  earlier + [Due { rule, readings: involved(pattern, lots, window) }]
}

// Which entries a rule takes as one sequence.
pub spec type Sequence = of_level(Int) | of_all | of_round(Int)

pub spec fn Sequence.takes(self, entry: Entry) -> Bool {
  match self {
    :of_level(level) => entry.level == level
    :of_all => true
    :of_round(position) => entry.position == position
  }
}

pub spec fn sequence_of(rule: PanelRule, position: Int, level: Int) -> Sequence {
  match rule.pattern {
    :each_level(_) => :of_level(level)
    :across_levels(_) => :of_all
    :this_round(_) | :spread(_) => :of_round(position)
  }
}

// The sequence's readings that are taken as one unbroken run, up to the end of the entries.
pub spec fn run_of(entries: [Entry], sequence: Sequence, on_missing: OnMissing) -> [LevelReading] {
  entry = entries.last() else return []
  earlier = run_of(entries[..entries.size - 1], sequence, on_missing)
  if not sequence.takes(entry) { return earlier }
  if entry.reading() is some(reading) { return earlier + [reading] }
  if on_missing is :bridge { earlier } else { [] }
}

pub spec fn Entry.reading(self) -> LevelReading? {
  LevelReading { position: try Size.of(@position), level: try Size.of(@level), value: try @value }
}

// What the rule looks at when it's tried on the reading at this position and level.
pub spec fn window_of(
  rule: PanelRule,
  pattern: Pattern,
  position: Int,
  level: Int,
  entries: [Entry],
) -> [LevelReading] {
  run_of(entries, sequence_of(rule, position, level), rule.on_missing)
    .last_items(size_of_window(pattern))
}

// Whether the window holds the pattern, with its newest reading as part of it.
pub spec fn completes(pattern: Pattern, lots: Lots, window: [LevelReading]) -> Bool {
  newest = window.last() else return false
  match pattern {
    :run(count, region) => {
      window.size == count and every r in window { counts_with(lots, region, newest, r) }
    }
    :zone(count, _, region) => {
      counts_with(lots, region, newest, newest)
        and window.count(r => counts_with(lots, region, newest, r)) >= count
    }
    :trend(count, direction) => {
      window.size == count
        and all_move(direction, without_levels(window))
        and every r in window { lots.zones_of(r) == lots.zones_of(newest) }
    }
  }
}

// Every reading of the window that has a part in the pattern which its newest completes.
pub spec fn involved(pattern: Pattern, lots: Lots, window: [LevelReading]) -> [LevelReading] {
  :zone(_, _, region) = pattern else return window
  newest = window.last() else return []
  window.filter(r => counts_with(lots, region, newest, r))
}

// Whether a reading counts toward the same pattern in the region as the newest one does.
pub spec fn counts_with(
  lots: Lots,
  region: Region,
  newest: LevelReading,
  reading: LevelReading,
) -> Bool {
  :same_side(line) = region else return lies_in(lots, region, reading)
  (lies_in(lots, :above(line), newest) and lies_in(lots, :above(line), reading))
    or (lies_in(lots, :below(line), newest) and lies_in(lots, :below(line), reading))
}

pub spec fn lies_in(lots: Lots, region: Region, reading: LevelReading) -> Bool {
  lots.zones_of(reading) is some(zones) and zones.is_in(region, reading.value)
}

pub spec fn without_levels(readings: [LevelReading]) -> [Reading] {
  readings.map(r => Reading { position: r.position, value: r.value })
}

pub spec fn is_spread(line: Size, lots: Lots, round: [Entry]) -> Bool {
  readings = run_of(round, :of_all, :bridge)
  (any r in readings { lies_in(lots, :above(line), r) })
    and any r in readings { lies_in(lots, :below(line), r) }
}

pub spec fn all_beyond(line: Size, lots: Lots, round: [Entry]) -> [LevelReading] {
  run_of(round, :of_all, :bridge).filter(r => lies_in(lots, :either_side(line), r))
}

spec fn all_hold(windows: [Windows], panel: Panel, lots: Lots, kept: [Entry]) -> Bool {
  windows.size == panel.rules.size
    and every i, rule in panel.rules { hold(windows[i], rule, panel.levels.size, lots, kept) }
}

// Whether these are the windows that the rule needs for the round after the entries. However many
// those are, no window is longer than the rule's own.
spec fn hold(windows: Windows, rule: PanelRule, levels: Int, lots: Lots, kept: [Entry]) -> Bool {
  windows.size == (if rule.pattern is :each_level(_) { levels } else { 1 })
    and every level, window in windows {
      match rule.pattern {
        :each_level(pattern) | :across_levels(pattern) =>
          is_window_for(window, pattern, lots, window_of(rule, pattern, 0, level, kept))
        :this_round(pattern) => window.size <= size_of_window(pattern)
        :spread(_) => window.size == 0
      }
    }
}

// Whether the window has all of the readings, or for a trend, those since their zones last
// differed.
spec fn is_window_for(
  window: [Marked],
  pattern: Pattern,
  lots: Lots,
  readings: [LevelReading],
) -> Bool {
  start = readings.size - window.size
  start >= 0
    and are_marked(window, pattern, lots, readings[start..])
    and if pattern is :trend(_, _) { trend_starts_at(start, lots, readings) } else { start == 0 }
}

spec fn trend_starts_at(start: Int, lots: Lots, readings: [LevelReading]) -> Bool {
  newest = readings.last() else return true
  0 <= start < readings.size
    and (every i in start..readings.size { lots.zones_of(readings[i]) == lots.zones_of(newest) })
    and (start == 0 or lots.zones_of(readings[start - 1]) != lots.zones_of(newest))
}

spec fn are_former(
  former_zones: Map<Size, Zones>,
  levels: [Level],
  lots: Lots,
  kept: [Entry],
) -> Bool {
  levels.size <= 1 << 56
    and (every place, _ in former_zones { place < levels.size })
    and every place, level in levels {
      is_former(former_zones.get(place), level.zones, lots, run_of(kept, :of_level(place), :bridge))
    }
}

spec fn is_former(former: Zones?, present: Zones, lots: Lots, readings: [LevelReading]) -> Bool {
  former != some(present)
    and if readings.last() is some(latest) { lots.zones_of(latest) == some(former else present) }
}

spec fn are_marked(
  window: [Marked],
  pattern: Pattern,
  lots: Lots,
  readings: [LevelReading],
) -> Bool {
  window.size == readings.size and every i, reading in readings {
    identical(window[i].reading, reading)
      and lots.zones_of(reading) is some(zones)
      and window[i].mark == mark_of(pattern, zones, reading.value)
  }
}

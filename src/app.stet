// The state of the interface, and what the operator can do to it. There are no ports here, so the
// caller says what time it is.
import ./cast {
  Cast, has_next_stop, is_added_if_allowed, is_moved_if_allowed, is_settled, keeps_ascent, misfires,
  places_safely, recorded, settled_count, stops_of,
}
import ./feed { Batch }
import ./plan
import ./profile { Depth, Profile, keeps_readings }
import ./reading { Line, Reading }
import ./schedule { Addition, Bottle, Outcome, Refusal, Schedule, Stop }
import ./space_timing { Press }
import ./track { is_trusted }

// After this long with no new reading, nobody knows where the frame is.
const max_silence = 3s

// What can't be undone is asked about first.
pub type Question =
  | restart_profile
  | begin_ascent
  | skip_stop
  // This holds the reading from when the key was pressed, since the frame moves on meanwhile.
  | close_unsettled(Reading?)
  | add_stop
  | move_stop
  | misfire(Stop)
  | replace(Stop)

pub type Wish = add | move(Bottle) | replace(Bottle)

// A stop that the operator didn't get.
pub data Refused { wish: Wish, reason: Refusal }

pub type SaveStatus = saved | saving | failed(Text)

pub type App {
  pub readonly cast: Cast,
  // The cast's proposal, which is kept because it's too slow to work out for every frame.
  proposal: Schedule,
  pub readonly damaged_lines: Size = 0,
  // The latest reading was written after this time.
  heard_at: Duration? = none,
  pub feed_problem: Text? = none,
  pub save_status: SaveStatus = :saved,
  // The cast was taken up from a record, and the operator hasn't added to that yet.
  pub readonly is_just_resumed: Bool,
  // The feed has been replaced since the profile last grew, so that may be another cast's. It
  // means nothing during the ascent.
  pub readonly may_be_new_cast: Bool = false,
  pub is_close_up: Bool = false,
  // A row of the table of requests or bottles.
  pub selected: Size = 0,
  pub readonly question: Question? = none,
  // What has been typed at a question that asks for a depth.
  pub typed_depth: Text = "",
  pub readonly refused: Refused? = none,
  // When the latest Space came, whether or not it counted.
  pub readonly space_at: Duration? = none,
  pub readonly is_space_ignored: Bool = false,
}
  // The proposal is never out of date.
  claim if @cast.ascent is none { @proposal == @cast.proposal() }
  claim every method {
    keeps_ascent(old @cast, @cast) and places_safely(old @cast, @cast)
  }

  // Nothing is recorded unless the operator says so, and only `press_space` records one as
  // settled.
  claim every method except [press_space, answer, add_stop, move_stop] {
    @cast.ascent == old @cast.ascent
  }
  claim every method except [press_space] { settled_count(@cast) == settled_count(old @cast) }
  claim every method except [answer, add_stop, move_stop] { stops_of(@cast) == stops_of(old @cast) }
  claim every method except [answer] { misfires(@cast) == misfires(old @cast) }

  // Nor does anything leave the profile unless the operator says so.
  claim every method except [answer] { keeps_readings(old @cast.profile, @cast.profile) }

  claim every method except [press_space] { @space_at == old @space_at }

  // Only the feed says where the frame is, and nothing else makes it live.
  claim every method except [receive] {
    @cast.track.history == old @cast.track.history
      and (@heard_at == old @heard_at or @heard_at is none)
  }

pub fn App.new(take cast: Cast) -> App {
  claim identical(result.cast, cast) and result.heard_at is none and result.question is none

  var app = App { proposal: cast.proposal(), is_just_resumed: cast.ascent is not none, cast }
  app.selected = app.schedule().outcomes.size
  app
}

spec fn readings_in(lines: [Line]) -> [Reading] {
  lines.filter_map(line => if line is :reading(reading) { reading } else { none })
}

pub fn App.receive(edit self, batch: Batch) {
  // No reading is passed over, since any one of them may be outside the band.
  claim @cast.track.history == old @cast.track.history + readings_in(batch.lines)
  claim @cast.ascent == old @cast.ascent and @question == old @question

  // Those from after the latest `r` are offered to the profile, and no others.
  claim before Cast.add(_, reading) {
    any at in batch.earlier..batch.lines.size { batch.lines[at] == :reading(reading) }
  }

  claim before Cast.pass_over(_, reading) {
    any at, line in batch.lines { at < batch.earlier and line == :reading(reading) }
  }

  // A line that isn't a reading is no sign of where the frame is.
  claim @heard_at
    == if batch.lines.any(line => line is :reading(_)) {
      batch.written_after
    } else {
      old @heard_at
    }

  if batch.is_file_replaced and not @cast.profile.bins.is_empty() { @may_be_new_cast = true }

  kept = @cast.profile.kept
  for at, line in batch.lines {
    // The count of kept readings shows whether the proposal has to be worked out again.
    invariant @cast.profile.kept > kept
      or (@cast.profile.kept == kept and @cast.profile.bins == old @cast.profile.bins)

    match line {
      :reading(reading) => {
        if at < batch.earlier { @cast.pass_over(reading) } else { @cast.add(reading) }
        @heard_at = batch.written_after
      }
      :damaged => @damaged_lines += 1
      :comment => {}
    }
  }

  if @cast.profile.kept != kept { (@proposal, @may_be_new_cast) = (@cast.proposal(), false) }
}

pub fn App.lose_signal(edit self) { @heard_at = none }

pub fn App.is_live(self, now: Duration) -> Bool {
  claim result == (@heard_at is some(heard_at) and now - heard_at <= 3s)

  @heard_at is some(heard_at) and now - heard_at <= max_silence
}

// The ascent's schedule, or on the way down, the one that it would have.
pub fn App.schedule(self) -> read Schedule {
  claim result == (@cast.ascent else @cast.proposal())

  if @cast.ascent is some(ascent) { ascent } else { @proposal }
}

pub fn App.ask_to_restart(edit self) { @question = :restart_profile }

pub fn App.ask_to_ascend(edit self) { @question = :begin_ascent }

pub fn App.ask_to_skip(edit self) { @question = :skip_stop }

pub fn App.ask_to_add(edit self) {
  @refused = if @schedule().spares() == 0 {
    Refused { wish: :add, reason: :no_spare }
  } else {
    none
  }

  if @refused is none { (@question, @typed_depth) = (:add_stop, "") }
}

pub fn App.ask_to_move(edit self) { (@question, @typed_depth, @refused) = (:move_stop, "", none) }

// It's about the selected bottle if that's closed, and otherwise the one that was closed last.
pub fn App.ask_about_misfire(edit self) {
  stop = @schedule().closed_at(@selected) else @schedule().last_closed() else return
  @refused = none
  if @schedule().has_misfired(stop) { @offer_to_replace(stop) } else { @question = :misfire(stop) }
}

fn App.offer_to_replace(edit self, failed: Stop) {
  if @cast.refusal(:replacement(failed)) is some(reason) {
    @refused = Refused { wish: :replace(failed.bottle), reason }
  } else {
    @question = :replace(failed)
  }
}

// Every Space comes here, even when there's no bottle to close, since the next may be its bounce.
pub fn App.press_space(edit self, press: Press) {
  claim @space_at == press.used_at
  claim @is_space_ignored
    == (old @space_at is some(previous) and press.used_at - press.stood_still_for - previous < 1s)

  // A bottle that's ready is recorded at once. Otherwise the operator is asked, and the reading
  // that's offered is the latest, unless that's old, may be a glitch, or may be from long after.
  claim if @is_space_ignored or old @question is not none or not has_next_stop(old @cast) {
    @cast.ascent == old @cast.ascent and @question == old @question
  } else if press.max_age > 1s {
    @cast.ascent == old @cast.ascent and @question is some(:close_unsettled(none))
  } else if @is_live(press.used_at) and is_settled(old @cast) {
    @cast.track.history.last() is some(latest)
      and recorded(@cast) == recorded(old @cast) + [Outcome.settled(latest)]
  } else {
    @cast.ascent == old @cast.ascent
      and @question is some(:close_unsettled(sample))
      and sample
        == if @is_live(press.used_at)
            and is_trusted(@cast.track.history)
            and @cast.believed == @cast.track.history.last() {
              @cast.track.history.last()
            } else {
              none
            }
  }

  @is_space_ignored = press.may_be_bounce(@space_at)
  @space_at = press.used_at
  if @is_space_ignored or @question is not none or @cast.ascent?.next() is none { return }

  is_current = @is_live(press.used_at) and not press.may_be_stale()
  if @cast.close_if_ready(is_current) { return @move_on() }
  @question = :close_unsettled(if is_current { @cast.sample() } else { none })
}

pub fn App.answer(edit self, is_yes: Bool) {
  // Only a misfire leads to another question.
  claim @question is none
    or (is_yes
      and old @question is some(:misfire(failed))
      and @question == Question.replace(failed))
  claim if not is_yes or old @question is none { @cast.ascent == old @cast.ascent }

  // What the operator confirms is what's recorded.
  claim if is_yes and has_next_stop(old @cast) and old @question is some(asked) {
    match asked {
      :restart_profile | :begin_ascent => @cast.ascent == old @cast.ascent
      :skip_stop => recorded(@cast) == recorded(old @cast) + [Outcome.skipped]
      :close_unsettled(sample) =>
        recorded(@cast) == recorded(old @cast) + [Outcome.unsettled(sample)]
      :add_stop | :move_stop | :misfire(_) | :replace(_) => recorded(@cast) == recorded(old @cast)
    }
  }

  claim @cast.profile
    == if is_yes and old @question is some(:restart_profile) and old @cast.ascent is none {
      Profile.new()
    } else {
      old @cast.profile
    }

  // A stop is added or moved only as it's confirmed, and then exactly when the rules allow it.
  claim if is_yes and old @question is some(:replace(failed)) {
    is_added_if_allowed(old @cast, @cast, :replacement(failed))
  } else if is_yes
      and old @question is some(:add_stop)
      and plan.parse_depth((old @typed_depth).trim()) is some(depth) {
    is_added_if_allowed(old @cast, @cast, :extra(depth))
  } else if is_yes
      and old @question is some(:move_stop)
      and plan.parse_depth((old @typed_depth).trim()) is some(depth) {
    is_moved_if_allowed(old @cast, @cast, depth)
  } else {
    old @cast.ascent is none or stops_of(@cast) == stops_of(old @cast)
  }

  // Only the bottle that was asked about is marked.
  claim if is_yes and old @question is some(:misfire(failed)) and old @cast.ascent is not none {
    every bottle: Bottle {
      misfires(@cast).has(bottle) == (bottle == failed.bottle or misfires(old @cast).has(bottle))
    }
  } else {
    misfires(@cast) == misfires(old @cast)
  }

  // The ascent fixes the stops that were on the screen.
  claim if is_yes and old @question is some(:begin_ascent) { @cast.ascent == (old self).schedule() }

  question = @question.take() else return
  if not is_yes { return }

  match question {
    :restart_profile => {
      @cast.restart_profile()
      (@proposal, @may_be_new_cast) = (@cast.proposal(), false)
    }
    :begin_ascent => @cast.begin_ascent()
    :skip_stop => @cast.skip_stop()
    :close_unsettled(sample) => @cast.close_unsettled(sample)
    :add_stop => return @add_stop(:extra(@read_depth(:add) else return))
    :move_stop => return @move_stop()

    // The selection stays, so that another `x` is about the same bottle.
    :misfire(stop) => {
      @cast.mark_misfire(stop.bottle)
      @is_just_resumed = false
      return @offer_to_replace(stop)
    }
    :replace(failed) => return @add_stop(:replacement(failed))
  }

  @move_on()
}

// Refuses the wish if what was typed isn't a depth.
fn App.read_depth(edit self, wish: Wish) -> Depth? {
  depth = plan.parse_depth(@typed_depth.trim())
  if depth is none { @refused = Refused { wish, reason: :outside_profile } }
  depth
}

fn App.add_stop(edit self, addition: Addition) {
  @cast.add_stop(addition) catch reason {
    wish: Wish = if addition is :replacement(failed) { :replace(failed.bottle) } else { :add }
    @refused = Refused { wish, reason }
    return
  }

  @is_just_resumed = false
}

fn App.move_stop(edit self) {
  wish = Wish.move(@cast.ascent?.next()?.bottle else return)
  depth = @read_depth(wish) else return
  @cast.move_stop(depth) catch reason {
    @refused = Refused { wish, reason }
    return
  }

  @is_just_resumed = false
}

fn App.move_on(edit self) {
  @selected = @schedule().outcomes.size
  (@is_just_resumed, @refused) = (false, none)
}

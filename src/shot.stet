// One kick, followed until it's clear what came of it.
//
// When the keeper touches a ball, its untouched flight goes on in thought. Whether that would have
// broken glass is decided in the tick when it would have arrived, by the window as it is then.
import ./flight { Ball, Flight }
import ./window { Pane, Window }

pub type Handling = untouched | caught | punched(Flight)

// `left` is a harmless ball that the keeper left alone, and `needless` is one that he didn't.
pub type Verdict = saved | needless | left | broke_glass

// `threatened` is the pane that the untouched ball broke, or would have.
pub type Shot {
  pub readonly as_kicked: Flight,
  pub readonly handling: Handling = :untouched,
  pub readonly threatened: Pane? = none,
  pub readonly broken: Pane? = none,
}
  // Only the pane at which the untouched flight ends can count as threatened.
  claim if @threatened is some(pane) { @as_kicked.ball.contact == :pane(pane) }
  // A pane is broken only by a ball that reaches it, and never by one that was caught.
  claim match @handling {
    :untouched => @broken == @threatened
    :caught => @broken is none
    :punched(flight) => if @broken is some(pane) { flight.ball.contact == :pane(pane) }
  }

pub fn Shot.new(kick: Ball) -> Shot {
  claim identical(result.as_kicked.ball, kick) and result.handling is :untouched
  claim result.broken is none

  Shot { as_kicked: Flight.new(kick) }
}

// The real ball, or none once it's been caught.
pub fn Shot.ball(self) -> Ball? {
  match @handling {
    :untouched => @as_kicked.ball
    :caught => none
    :punched(flight) => flight.ball
  }
}

pub fn Shot.is_in_play(self) -> Bool { @ball() is some(ball) and ball.is_live() }

// Returns none until both the real ball and the untouched one have finished.
pub fn Shot.verdict(self) -> Verdict? {
  claim (result == :saved) == (@threatened is not none and @broken is none and not @is_in_play())
  claim if result == :saved { @handling is not :untouched }

  if @is_in_play() or @as_kicked.ball.is_live() { return none }
  if @broken is not none { return :broke_glass }
  if @handling is :untouched { return :left }
  if @threatened is not none { :saved } else { :needless }
}

// What the keeper's hands do to a ball. A punch has the ball as it leaves his fist.
pub type Touch = hold | punch(Ball)

pub fn Shot.touch(edit self, touch: Touch) {
  require @is_in_play()
  claim identical(@as_kicked, old @as_kicked) and @threatened == old @threatened
  claim @broken == old @broken
  claim match touch {
    :hold => @handling is :caught
    :punch(ball) => @handling is :punched(flight) and identical(flight.ball, ball)
  }

  @handling = match touch {
    :hold => :caught
    :punch(ball) => :punched(Flight.new(ball))
  }
}

// Moves the shot on by a tick, and breaks the pane that the real ball reaches, if it's whole.
pub fn Shot.advance(edit self, edit rose: Window) {
  // The untouched flight goes on in the same way, whatever the keeper has done.
  claim identical(@as_kicked.launch, (old @as_kicked).launch)
  claim identical(@as_kicked.ball, (old @as_kicked).ball.next())
  claim @threatened == (breaks((old @as_kicked).ball, old rose) else old @threatened)

  // The real ball, punched or not, flies on and breaks the whole pane that it hits.
  claim (@handling is :untouched) == (old @handling is :untouched)
  claim if (old self).ball() is some(ball) {
    identical(@ball(), some(ball.next())) and @broken == (breaks(ball, old rose) else old @broken)
  } else {
    @handling is :caught
  }

  claim if old @broken is not none { @broken == old @broken }
  claim @keeps_verdict_of(old self)

  // No other pane changes.
  claim every pane in 0..window.pane_count {
    rose.is_whole(pane)
      == ((old rose).is_whole(pane) and not (@broken == pane and old @broken is none))
  }

  claim if old @broken is none and @broken is some(pane) { (old rose).is_whole(pane) }
  claim rose.whole_count() == (old rose).whole_count() - if @broken == old @broken { 0 } else { 1 }

  threat = @as_kicked.advance()
  if threat is some(pane) and rose.is_whole(pane) { @threatened = pane }
  reached = match edit @handling {
    :untouched => threat
    :caught => none
    :punched(flight) => flight.advance()
  }

  if reached is some(pane) and rose.strike(pane) { @broken = pane }
}

// The pane that a ball breaks in its next tick, if nobody touches it.
pub spec fn breaks(ball: Ball, rose: Window) -> Pane? {
  if ball.is_live() and ball.next().contact is :pane(pane) and rose.is_whole(pane) {
    pane
  } else {
    none
  }
}

// Whether the real ball has had one tick of free flight, or else is still caught.
pub spec fn Shot.has_flown_on_from(self, before: Shot) -> Bool {
  if (@handling is :untouched) != (before.handling is :untouched) { return false }
  if before.ball() is some(ball) { identical(@ball(), some(ball.next())) } else { @ball() is none }
}

// A verdict is final, so a save is never taken back or given a second time.
pub spec fn Shot.keeps_verdict_of(self, before: Shot) -> Bool {
  before.verdict() is none or @verdict() == before.verdict()
}

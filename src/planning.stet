// The requests that study a session's readings. That can take seconds, so they do it on a snapshot,
// and only their short conclusion holds up other changes.
import server/slots
import ./goals { Aim, Goal, Threshold }
import ./patches
import ./planner { Order, Plan }
import ./protocol { Wish }
import ./refusal { Refusal }
import ./replies
import ./session { Session }
import ./snapshot { Snapshot }
import ./state { SessionKey }

// A large study holds a lot of memory.
const max_studies_at_once = 2
const max_wait_for_turn = 1m

pub fn want(key: SessionKey, wish: Wish) -> Text {
  (element, aim, ground, chosen) = study(key, (saved, _) => {
    saved.session.check_ready()
    setup = saved.session.logbook.setup
    found = setup.find_element(wish.element)
    aim = Aim { region: wish.region, conditions: wish.conditions.map(each => each.resolve(setup)) }
    (found, aim, saved.session.ground(aim.region), threshold_for(saved, wish, found, aim))
  })

  state.change_session(key, session => {
    sets_a_default = wish.threshold is none and wish.weight > 0
    if sets_a_default and session.ground(aim.region) != ground { fail Refusal.changed }
    if chosen is some(threshold) {
      session.want(Goal { kind: wish.kind, element, weight: wish.weight, threshold, aim })
      "OK threshold={threshold}"
    } else {
      session.drop_goal(wish.kind, element, aim)
      "OK"
    }
  })
}

// Returns none if the survey has no default, and the wish is only to drop a goal.
fn threshold_for(saved: Snapshot, wish: Wish, element: Size, aim: Aim) -> Threshold? {
  claim if wish.threshold is not none or wish.weight == 0 { succeeds }
  claim if succeeds and wish.weight > 0 {
    result is some(threshold)
      and if wish.threshold is some(given) {
        threshold == given
      } else {
        goals.is_reached(
          threshold,
          wish.kind,
          saved.survey_pixels(element),
          saved.survey_scope(aim),
        )
      }
  }

  if wish.threshold is some(given) { return given }
  survey = saved.survey_pixels(element)
  goals.default_threshold(wish.kind, survey, saved.survey_scope(aim)) catch refusal {
    if wish.weight > 0 { fail refusal }
    return none
  }
}

// A plan, and the session as it was when that was made.
type Proposal { studied: Session, plan: Plan }
  claim if @plan is :scans(scans) {
    every each in scans { @studied.keeps_clear(each) }
  }

pub fn propose(key: SessionKey, order: Order) -> Text {
  proposal = study(key, (saved, now) => Proposal {
    studied: saved.session,
    plan: plan_for(saved, order, now),
  })

  state.change_session(key, session => make_offers(edit session, proposal))
}

// Returns the reply.
fn make_offers(edit session: Session, proposal: Proposal) -> Text {
  // No offer touches ground that's skipped now, however long the plan took.
  claim if succeeds {
    every offer in session.offers { session.keeps_clear(offer.scan) }
  }

  studied = proposal.studied
  session.check_ready()
  is_current = session.logbook == studied.logbook
    and session.goals == studied.goals
    and session.regions == studied.regions
  if not is_current { fail Refusal.changed }
  match proposal.plan {
    :scans(scans) => {
      session.offer(scans)
      replies.proposal(session)
    }
    :nothing(shortage) => {
      session.offer([])
      "{replies.proposal(session)} lacking={shortage.name}"
    }
  }
}

fn plan_for(saved: Snapshot, order: Order, now: Moment) -> Plan {
  // No scan crosses a spot of the sample that's already measured at this step or a finer one.
  claim if succeeds and result is :scans(scans) {
    every x: Int, y: Int {
      is_known = saved.pixels(0).any(pixel => pixel.step <= order.step and pixel.has(x, y))
      if saved.has_spot(x, y) and is_known { not scans.any(each => each.area().has(x, y)) }
    }
  }

  claim if succeeds and result is :scans(scans) {
    every each in scans { saved.session.keeps_clear(each) }
  }

  session = saved.session
  logbook = session.logbook
  session.check_ready()
  logbook.check_step(order.step)
  if session.goals.is_empty() { fail Refusal.no_goals }

  found = patches.find(
    logbook.sample(),
    logbook.setup.steps,
    session.goals,
    order.step,
    goal => saved.scope(goal.aim),
    element => saved.pixels(element),
  )
  settled = patches.settled(logbook.sample(), logbook.setup.steps, saved.pixels(0), order.step)
  planner.plan(logbook, found, settled + session.skipped(), order, now)
}

// `work` is given the time at which its turn came.
fn study<T: Copy + Owned>(
  key: SessionKey,
  work: pure fn(Snapshot, Moment) -> T fails Refusal uses nothing,
) -> T {
  slots.run_when_free("studies", () => max_studies_at_once, max_wait_for_turn, () => {
    now = Clock.now()
    state.read_session(key, saved => work(saved, now))
  }) else fail Refusal.busy
}

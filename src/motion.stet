// A motion's way from its author to a decision: legal review, an appeal if it's excluded, the
// council's recommendation, and then what the assembly does with it.
import error
import json { Json }
import unicode
import server/store
import ./person { Signature }
import ./slate { Slate }

pub type Title = Text
  where it.size <= 400 and not unicode.trim(it).is_empty(), "must be text of up to 400 bytes"

pub type Reason = Text
  where it.size <= 20_000 and not unicode.trim(it).is_empty(), "must be text of up to 20,000 bytes"

pub type Stage =
  | submitted
  | excluded
  | under_appeal
  | finally_excluded
  | admissible
  | recommended
  | on_agenda
  | postponed
  | sent_back
  | adopted
  | rejected
  | withdrawn

pub Stage is Json

pub type Step =
  | admit
  | exclude
  | appeal
  | uphold_appeal
  | dismiss_appeal
  | recommend_acceptance
  | recommend_amendment
  | recommend_rejection
  | schedule
  | unschedule
  | postpone
  | send_back
  | adopt
  | reject
  | withdraw

pub Step is Json

// Returns none if the step can't be taken at that stage.
fn stage_after(stage: Stage, step: Step) -> Stage? {
  match (stage, step) {
    (:submitted, :admit) => :admissible
    (:submitted, :exclude) => :excluded
    (:excluded, :appeal) => :under_appeal
    (:under_appeal, :uphold_appeal) => :admissible
    (:under_appeal, :dismiss_appeal) => :finally_excluded
    (:admissible | :sent_back, _) if step.is_recommendation() => :recommended
    (:recommended | :postponed, :schedule) => :on_agenda
    (:on_agenda, :unschedule) => :recommended
    (:on_agenda, :postpone) => :postponed
    (:on_agenda, :send_back) => :sent_back
    (:on_agenda, :adopt) => :adopted
    (:on_agenda, :reject) => :rejected
    (
      :submitted | :under_appeal | :admissible | :recommended | :postponed | :sent_back,
      :withdraw,
    ) => :withdrawn
    _ => none
  }
}

pub data Entry { step: Step, by: Signature, reason: Reason? = none, assembly_id: Text? = none }

pub type Motion {
  pub readonly title: Title,
  pub readonly author: Signature,
  pub readonly stage: Stage = :submitted,
  pub readonly history: List<Entry> = [],
}
  // The last word on its admissibility was in its favor.
  claim if @stage is not :submitted | :excluded | :under_appeal | :finally_excluded | :withdrawn {
    @history.last_where(
      entry => entry.step is :admit | :exclude | :appeal | :uphold_appeal | :dismiss_appeal
    ) is some(entry) and entry.step is :admit | :uphold_appeal
  }

  // It has a recommendation, and hasn't been sent back since.
  claim if @stage is :recommended | :on_agenda | :postponed | :adopted | :rejected {
    @history.last_where(
      entry => entry.step is :recommend_acceptance | :recommend_amendment | :recommend_rejection
        | :send_back
    ) is some(entry) and entry.step is not :send_back
  }

  // These stages are final.
  claim every method {
    if old @stage is :finally_excluded | :withdrawn | :adopted | :rejected { self == old self }
  }

pub Motion is store.Row

pub fn Stage.is_past_review(self) -> Bool {
  self is :admissible | :recommended | :on_agenda | :postponed | :sent_back | :adopted | :rejected
}

fn Step.is_recommendation(self) -> Bool {
  self is :recommend_acceptance | :recommend_amendment | :recommend_rejection
}

pub fn Motion.new(title: Title, author: Signature) -> Motion { Motion { title, author } }

// The id of the assembly whose agenda it's on.
pub fn Motion.scheduled_for(self) -> Text? {
  if @stage is :on_agenda { @history.last()?.assembly_id } else { none }
}

pub fn Motion.record(edit self, entry: Entry) {
  claim if fails { self == old self } else { @history == old @history + [entry] }
  claim if entry.step is :schedule { succeeds == (old @stage is :recommended | :postponed) }

  stage = stage_after(@stage, entry.step) else fail error.conflict(
    "the step {entry.step} can't be taken while the motion's stage is {@stage}",
    code: "wrong_stage",
  )

  @history.push(entry)
  @stage = stage
}

// `slate` has the motion's amendments. Its author can't take it from under one that's admitted.
pub fn Motion.withdraw(edit self, by: Signature, slate: Slate) {
  claim if fails { self == old self }
  claim if succeeds { @stage is :withdrawn and not slate.fates.has(:admitted) }
  claim if succeeds { @history == old @history + [Entry { step: :withdraw, by }] }

  if stage_after(@stage, :withdraw) is not none and slate.fates.has(:admitted) {
    fail error.conflict("an admitted amendment is waiting for its vote", code: "has_amendments")
  }

  @record(Entry { step: :withdraw, by })
}

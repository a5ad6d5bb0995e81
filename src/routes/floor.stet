// What is before an assembly, worded for the clerk to read out.
import error
import json { Json }
import /src/assembly { Status }
import /src/debate { Debate, ProceduralMotion }
import /src/order { running_order }
import /src/question { Question }
import /src/slate { Slate, number_of }
import /src/state { State }
import ./amendments { AmendmentView }

// An answer quotes this, so that it can't be counted for a later question. No id is used twice at
// one assembly.
pub fn question_id(motion_id: Str, question: Question) -> Text { "{motion_id}:{label(question)}" }

pub table label(question: Question) -> Text {
  :procedural(delay)           => delay.name
  :contest(holder, challenger) => "contest-{number_of(holder)}-{number_of(challenger)}"
  :amendment(index)            => "amendment-{number_of(index)}"
  :final_vote                  => "final"
}

// The word for how a show of hands went.
pub fn answer(question: Question, is_carried: Bool) -> Text {
  if question is :contest(holder, challenger) {
    return "amendment-{number_of(if is_carried { challenger } else { holder })}"
  }

  if is_carried { "yes" } else { "no" }
}

// `parent` is the amendment whose sub-amendments the question puts.
fn sentence(debate: Debate, question: Question, parent: Size?) -> Text {
  match question {
    :procedural(:postpone) => "Shall the motion be postponed?"
    :procedural(:send_back) => "Shall the motion be sent back to the council?"
    :contest(holder, challenger) if parent is some(amended) =>
      "For amendment {number_of(amended)}, which do you prefer, "
        + "sub-amendment {number_of(holder)} or sub-amendment {number_of(challenger)}?"
    :amendment(index) if parent is some(amended) =>
      "Shall sub-amendment {number_of(index)} be merged into amendment {number_of(amended)}?"
    :contest(holder, challenger) =>
      "Which do you prefer, amendment {number_of(holder)} or amendment {number_of(challenger)}?"
    :amendment(index) => "Shall amendment {number_of(index)} be adopted?"
    :final_vote if debate.slate.fates.has(:adopted) => "Shall the motion be adopted as amended?"
    :final_vote => "Shall the motion be adopted unchanged?"
  }
}

data QuestionView is Json {
  id: Text,
  text: Text,
  answers: List<Text>,
  amendments: List<AmendmentView>,
  parent: AmendmentView?,  // if those are sub-amendments
  assumes: List<Int>,      // undecided amendments that a contestant needs
}

fn view_question(state: State, motion_id: Str, debate: Debate, question: Question) -> QuestionView {
  put = question.amendments()
  parent = if put.first() is some(index) { debate.slate.amendments[index].amends } else { none }
  needed = Set.of(put.flat_map(index => debate.slate.amendments[index].needs)).keys().sorted()
  choices = if question is :contest(_, _) { [false, true] } else { [true, false] }
  QuestionView {
    id: question_id(motion_id, question),
    text: sentence(debate, question, parent),
    answers: choices.map(is_carried => answer(question, is_carried)),
    amendments: put.map(index => amendments.view(state, motion_id, debate, index)),
    parent: parent.map(index => amendments.view(state, motion_id, debate, index)),
    assumes: needed.filter(index => debate.slate.fates[index].is_undecided()).map(number_of),
  }
}

data SubGroupsView is Json { amends: Int, groups: List<List<Int>> }

// The groups of that parent's sub-amendments, or with no parent, of the amendments to the motion.
fn view_groups(slate: Slate, groups: [List<Size>], parent: Size?) -> List<List<Int>> {
  groups
    .filter(group => slate.amendments[group[0]].amends == parent)
    .map(group => group.map(number_of))
}

// A parent that's still waiting for its ruling has no place in the running order, and comes last.
fn view_sub_groups(slate: Slate, groups: [List<Size>]) -> List<SubGroupsView> {
  order = groups.flat_map(group => group)
  Set.of(order.filter_map(index => slate.amendments[index].amends))
    .keys()
    .sorted_by(parent => (order.find(parent) else order.size, parent))
    .map(parent => SubGroupsView {
      amends: number_of(parent),
      groups: view_groups(slate, groups, parent),
    })
}

data BusinessView is Json {
  motion: Text,
  title: Text,
  procedural_motions: List<ProceduralMotion>,
  groups: List<List<Int>>,
  sub_groups: List<SubGroupsView>,
}

// There is `business` while the assembly is in session, and a `question` once its debate is closed.
pub data FloorView {
  status: Status,
  business: BusinessView? = none,
  question: QuestionView? = none,
}

pub FloorView is Json

pub fn view(state: State, id: Str) -> FloorView {
  assembly = error.found(state.assemblies.get(id))
  motion_id = assembly.current_motion() else return FloorView { status: assembly.status }
  debate = state.debate_on(motion_id)
  groups = if debate.phase is :voting(schedule) {
    schedule.groups
  } else {
    running_order(debate.slate, assembly.rules)
  }

  FloorView {
    status: assembly.status,
    business: BusinessView {
      motion: motion_id,
      title: state.motion(motion_id).title,
      procedural_motions: debate.procedural,
      groups: view_groups(debate.slate, groups, none),
      sub_groups: view_sub_groups(debate.slate, groups),
    },
    question: debate.next_question()
      .map(question => view_question(state, motion_id, debate, question)),
  }
}

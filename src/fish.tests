// Compares what's learned for each species with memories that know nothing of species.
import json
import ./hauls { Marker }
import ./helpers { prompt_of }
import ./layouts { Layout }
import ./memory { Memory }

table Question | text: Str                       | subject: Str | answers: Str {
  grades       | "Grade (A/B/C/D/E):"            | "grade"      | "a c e"
  fewer_grades | "Grade (B/C/D/E):"              | "grade"      | "b c d"
  more_grades  | "Grade (A/B/C/D/E/F):"          | "grade"      | "a e f"
  weight       | "Weight (1-99):"                | "weight"     | "4 30 88"
  light_weight | "Weight (1-40):"                | "weight"     | "4 9 30"
  open_weight  | "Weight:"                       | "weight"     | "4 heavy þung"
  remark       | "Remark on the species' grade:" | "remark"     | "seal lice 7"
  length       | "Length (1-99):"                | ""           | "40 71 99"
}

type Kind = cod | halibut | ling

type Event =
  | lands(Kind, Bool)
  | skips_species
  | answers(Question, u8)
  | restarts
  | reads_report
  | next_haul

fn asked(above: [Text], question: Str) -> Prompt {
  prompt_of(above, question).with_role(helpers.by_species())
}

// `all` gets every answer, and each of `apart` gets just one species'.
type Model {
  all: Memory = Memory(),
  apart: List<Memory> = List.filled(3, Memory()),
  kind: Kind? = none,
  counts: Map<(Kind, Text), Int> = Map(),
  counts_at_start: Map<(Kind, Text), Int> = Map(),
}

fn Model.owner(self, question: Question) -> Kind? {
  kind = try @kind
  if (try @counts_at_start.get((kind, copy question.subject))) >= 5 { kind } else { none }
}

fn Model.layout(edit self, question: Question) -> Layout {
  edit known = if @owner(question) is some(kind) { @apart[Int(kind)] } else { @all }
  Layout(prompt_of([], question.text), edit known)
}

fn Model.answer(edit self, question: Question, text: Str) {
  topic = prompt_of([], question.text).question.habit_topic()
  @all.record(topic, text)
  if question is not :length and @kind is some(kind) {
    @apart[Int(kind)].record(topic, text)
    @counts.increment((kind, copy question.subject))
  }
}

fn Model.note(edit self, marker: Marker) {
  @all.track_haul_and_relearn(marker)
  @all.record("", none)
  for edit known in @apart {
    known.track_haul_and_relearn(marker)
    known.record("", none)
  }

  @kind = none
  @counts_at_start = @counts
}

test "a species' paths are those of its answers alone, and stay put all haul" (
  first_haul: [(Kind, Question, u8); 8],
  later: List<Event>,
) {
  var events: List<Event> = [:next_haul]
  for (kind, question, pick) in first_haul {
    events.extend([:lands(kind, false), :answers(question, pick)])
  }

  events.push(:next_haul)

  var known = Memory(), model = Model {}, haul = 1, first_shown = Map<(Kind?, Question), Layout>()
  for event in events + later + events[1..] {
    match event {
      :lands(kind, is_spelled) => {
        menu = asked(["1) Cod ({haul})  2) HALIBUT  3) Ling"], "Species:")
        spelled = kind.name.upper_ascii()
        if is_spelled {
          known.note_answered(menu, spelled, spelled)
        } else {
          known.note_answered(menu, "{Int(kind) + 1}", kind.name)
        }

        model.kind = kind
      }
      :skips_species => {
        known.note_answered(asked([], "Species:"), "", "")
        model.kind = none
      }
      :answers(question, pick) => {
        prompt = asked([], question.text)
        layout = Layout(prompt, edit known)
        expect layout == model.layout(question)
        expect known.species_for(prompt)?.key() == model.owner(question).map(kind => copy kind.name)
        expect layout.top == first_shown.get_or_insert((model.kind, question), layout).top

        text = question.answers.words().list()[pick % 3]
        for _ in 0..=pick % 7 {
          known.note_answered(prompt, text, text)
          model.answer(question, text)
        }
      }
      :restarts => {
        known = json.decode_saved<Memory>(json.encode(known))
        known.note_restart()
      }
      :reads_report => for marker in [Marker.started(1), Marker.ended(1)] {
        known.track_haul_and_relearn(marker)
      }
      :next_haul => {
        for marker in [Marker.ended(haul), Marker.started(haul + 1)] {
          known.track_haul_and_relearn(marker)
          model.note(marker)
        }

        known.note_answered(asked([], "Press Enter"), "", "")
        first_shown.clear()
        haul += 1
      }
    }
  }
}

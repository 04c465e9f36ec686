// Which registers are most worth comparing, to narrow the range.
import ./bounds { room_for_repeats }
import ./reach { Place, Reach }

// Anything from `least` to `most` people could have been at both activities, which are named by id.
pub data Question { key village: Int, first: Int, second: Int, least: Int, most: Int }

// The most open question in each village, with the village whose range is widest first.
pub fn open_questions(reach: Reach) -> List<Question> {
  reach.places
    .filter(place => doubt(place) > 0)
    .sorted_by(place => -doubt(place))
    .filter_map(most_open)
}

fn doubt(place: Place) -> Int { place.bounds.upper.people - place.bounds.lower.people }

fn most_open(place: Place) -> Question? {
  evidence = place.bounds.evidence
  var questions = List<Question>()
  for later, second in evidence.registers {
    for earlier, first in evidence.registers[..later] {
      least = evidence.least_shared(earlier, later)
      most = evidence.most_shared(earlier, later, room_for_repeats(evidence, earlier, later))
      if least >= most { continue }
      questions.push(Question {
        village: place.id,
        first: first.activity,
        second: second.activity,
        least,
        most,
      })
    }
  }

  questions.max_by(question => question.most - question.least)
}

import random
import ./model
import ./options { Options }
import ./samples { add_random_grid, random_marks, random_options, random_request, small }
import ./together_model { Answer }

// With a mark that fills the plot, nowhere is clear, so more boxes go outside.
fn random_case(seed: u32) -> (List<Mark>, List<Request>, Options) {
  var rng = random.new(seed)
  var marks = random_marks(edit rng, 10)
  if rng.chance(0.6) { marks.push(Mark.rect(small, :weight(20))) }
  if rng.chance(0.5) { add_random_grid(edit rng, edit marks) }

  requests = List.filled_by(rng.between(2, 4), _ => random_request(edit rng, 14))
  tolerance = each(0.0, 0.005, 0.02, 0.05, 0.2)
  (marks, requests, Options { ..random_options(edit rng), tolerance })
}

fn answer(marks: [Mark], requests: [Request], options: Options) -> Answer {
  arranged = place_with_retries(small, marks, requests, SharedOptions(options)) catch e {
    return :no_room_for(e.index)
  }

  :placed(arranged.boxes.map(each => each.placement))
}

test "with enough weighings, the boxes go where the model says" (seed: u32) {
  (marks, requests, options) = random_case(seed)
  expect answer(marks, requests, Options { ..options, weighings: 1000 })
    == together_model.place(small, marks, requests, options)
}

test "on the plot as it's drawn, the boxes keep the rules" (seed: u32) {
  (marks, requests, usual) = random_case(seed)
  options = Options { ..usual, weighings: each(1, 100) }
  arranged = place_with_retries(small, marks, requests, SharedOptions(options)) catch NoRoomFor(_) {
    return
  }

  placed = arranged.boxes.map(box => box.placement)
  drawn = marks.map(mark => model.squeezed(mark, small, arranged.plot))

  var hidden = 0.0
  for index, one in placed {
    expect placed[..index].all(other => together_model.are_apart(one.box, other.box, options))
    expect one.plot == arranged.plot and one.hidden == together_model.touched(drawn, one.box)
    expect one.hidden.all(at => not marks[at].is_essential())
    if one.margin is none {
      expect arranged.plot.contains(one.box.grown(options.gap))
      hidden += model.share_hidden(drawn, arranged.plot, one.box).0
    } else {
      expect one.margin == arranged.margin and not one.box.meets(arranged.plot)
    }
  }

  expect arranged.hidden_share == together_model.total(placed)
  expect hidden <= options.tolerance and arranged.hidden_share <= options.tolerance
}

const rules = Rules { offsets: [0, 500, -300], tolerance: 50 }

test "the tolerance includes its ends" {
  expect rules.choose([[each(450, 500, 550)]]) == :chosen(500)
  expect rules.choose([[each(449, 551)]]) == :undecided(:no_majority)
}

test "a majority outvotes a stray crossing" {
  expect rules.choose([[-310], [500], [-280]]) == :chosen(-300)
}

test "half isn't enough, even if the rest support nothing" {
  expect rules.choose([[0], [500]]) == :undecided(:no_majority)
  expect rules.choose([[500], [9000]]) == :undecided(:no_majority)
}

test "offsets that the crossings can't tell apart are tied" {
  close = Rules { offsets: [0, 60], tolerance: 50 }
  expect close.choose([[10], [20]]) == :undecided(:tied)
  expect close.choose([[10], [20], [70]]) == :chosen(60)
}

test "an offset that's listed twice isn't tied with itself" {
  expect Rules { offsets: [500, 500], tolerance: 0 }.choose([[500]]) == :chosen(500)
}

test "nothing is chosen with no evidence, even if there's only one offset" {
  expect Rules { offsets: [0], tolerance: 50 }.choose([]) == :undecided(:no_chain)
}

test "a place goes by more than half of its crossings, and is otherwise against" {
  expect rules.choose([[500, 0, 500]]) == :chosen(500)
  expect rules.choose([[500, 0]]) == :undecided(:no_majority)
  expect rules.choose([[500], [500, 9000]]) == :undecided(:no_majority)
}

test "a place has one vote, however many crossings it has" {
  expect rules.choose([List.filled(1000, 0), [500], [500]]) == :chosen(500)
  expect rules.choose([List.filled(1000, 0), [500]]) == :undecided(:no_majority)
}

test "offsets are tied if as many places support each, whatever their crossings say" {
  expect Rules { offsets: [0, 60], tolerance: 50 }.choose([[10, 20, 70]]) == :undecided(:tied)
}

test "a place with no usable crossing has no vote" {
  expect rules.choose([[], []]) == :undecided(:no_chain)
  expect rules.choose([[], [500], []]) == :chosen(500)
}

test "too few voting places decide nothing, whatever they say" {
  wary = Rules { ..rules, min_votes: 3 }
  expect wary.choose([[500, 500, 500], [], [each(500, 0)]]) == :undecided(:too_few)
  expect wary.choose([[500], [0], [500]]) == :chosen(500)
  expect wary.choose([[], []]) == :undecided(:no_chain)
}

test "a campaign goes by its middle vote, though no others agree" {
  expect rules.choose_by_middle([9000, each(450, 550), 0]) == :chosen(500)
  expect rules.choose_by_middle([9000, each(449, 551), 0]) == :undecided(:no_fit)
}

test "an offset has to fit both middle votes, and not just their mean" {
  expect rules.choose_by_middle([450, 0, 9000, 550]) == :chosen(500)
  expect rules.choose_by_middle(each([449, 500], [500, 551], [0, 1000])) == :undecided(:no_fit)
}

test "a campaign is tied if two different offsets fit, even if one is nearer" {
  expect Rules { offsets: [0, 50], tolerance: 50 }.choose_by_middle([0]) == :undecided(:tied)
  expect Rules { offsets: [50, 50], tolerance: 50 }.choose_by_middle([0]) == :chosen(50)
}

test "a campaign needs enough votes" {
  wary = Rules { ..rules, min_votes: 2 }
  expect wary.choose_by_middle([]) == :undecided(:no_chain)
  expect wary.choose_by_middle([each(500, 200)]) == :undecided(:too_few)
  expect wary.choose_by_middle([500, 500]) == :chosen(500)
}

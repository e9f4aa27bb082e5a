import ./dating { Dating }
import ./miscount { Miscount }
import ./ranking { Candidate }
import ./shapes

const wood = shapes.indexes(:noise, 1, 200)

fn fit_of(beam: [F64], target: [F64], min_overlap: MinOverlap = 50) -> Fit {
  Target(target, [ring_count(beam)], Rules { min_overlap, beam_count: 2 }).fit(beam)
}

test "a beam fits where it was cut from, counting the target's oldest ring as 1" {
  (from, to, last_ring) = each((50, 150, 104), (60, 120, 74), (0, 100, 54), (90, 200, 154))
  expect fit_of(wood[from..to], wood[50..150]) is :fits(placement)
    and placement.last_ring == last_ring
}

test "a fit takes the least overlap" {
  expect fit_of(wood[54..], wood[..100]) is :fits(_)
  expect fit_of(wood[55..], wood[..100]) is :no_fit
  expect fit_of(wood[55..], wood[..100], 49) is :fits(_)
}

test "an unrelated beam doesn't fit, and nor does one that suits two places" {
  expect fit_of(shapes.indexes(:noise, 2, 100), wood) is :no_fit
  expect fit_of(wood[..100], wood + wood) is :no_fit
}

test "a slip is named by the beam's own ring" {
  expect fit_of(wood[30..120] + wood[121..140], wood) == :count_differs(93)
}

test "the chance of luck is multiplied by the number of beams" {
  best = Candidate {
    last_ring: 90,
    chronology: 0,
    shared_rings: 60,
    correlation: 0.6,
    t_value: 6.0,
  }

  (verdict, fit) = each(
    (confidence.Verdict.clear, Fit.fits(Placement { last_ring: 90, t_value: 6.0 })),
    (confidence.Verdict.recount(Miscount { slip: :overlooked, ring: 40 }), Fit.count_differs(40)),
  )
  finding = Finding.scored(Dating { best, runners_up: [], tries: 9, luck: 0.0025, verdict })
  expect fit_for(finding, 4) == fit
  expect fit_for(finding, 5) is :no_fit
}

// Makes up chronologies and beams whose true dates are known, to try the program on.
import random { Rng }
import ./felling { LostRings, Outer }
import ./series { Width }
import ./timbers { Beam, Chronology }
import ./years

const last_year = 2020
const most_rings = 180
const most_lost = 30

pub type BeamCount = Int where 0 <= it <= 100_000
pub type ChronologyCount = Int where 1 <= it <= 1000
pub type YearCount = Int where 250 <= it <= 20_000  // Any beam fits, with its lost rings.

pub type Kind =
  | whole       // It still has its bark.
  | hewn        // The carpenter cut off its outer rings.
  | miscounted  // A ring in the middle was overlooked, so its halves fit different years.
  | stranger    // It grew far from every region.

const kinds: List<Kind> = [:whole, :hewn, :whole, :hewn, :miscounted, :stranger]

pub data KnownBeam { beam: Beam, kind: Kind, last_ring: Int, felled: Int }
pub data Sample { chronologies: List<Chronology>, beams: List<KnownBeam> }

pub fn make(seed: Int, beams: BeamCount, chronologies: ChronologyCount, span: YearCount) -> Sample {
  var rng = random.new(seed)

  // Regions have half of their weather in common, as neighbors do.
  common = weather(edit rng, span)
  var sample = Sample { chronologies: [], beams: [] }
  for number in 1..=chronologies {
    local = weather(edit rng, span)
    sample.chronologies.push(Chronology {
      name: "region-{number}",
      first_year: i32(last_year + 1 - span),
      widths: List.filled_by(span, at => Width((100.0 * (common[at] * local[at]).sqrt()).round())),
    })
  }

  for at in 0..beams {
    home = sample.chronologies[rng.below(chronologies)]
    beam = make_beam(edit rng, "beam-{at + 1}", kinds[at % kinds.size], home)
    sample.beams.push(beam)
  }

  sample
}

// How well trees grew in each year, as a factor near 1. A good year carries over into the next.
fn weather(edit rng: Rng, span: Size) -> List<F64> {
  var factors = List<F64>(), vigor = 0.0
  for _ in 0..span {
    vigor = 0.4 * vigor + 0.28 * rng.normal()
    factors.push(vigor.exp())
  }

  factors
}

fn make_beam(edit rng: Rng, take name: Text, kind: Kind, home: Chronology) -> KnownBeam {
  rings = 70 + rng.below(most_rings - 70 + 1)
  lost = if kind is :hewn { 1 + rng.below(most_lost) } else { 0 }
  start = rng.below(home.widths.size - rings - lost + 1)
  growth = if kind is :stranger {
    weather(edit rng, rings)
  } else {
    home.widths[start..start + rings].map(width => width / 100.0)
  }

  // In hundredths of a millimeter. A young tree grows fast, and each tree has its own luck.
  var widths = List<Width>()
  for age, factor in growth {
    trend = 80.0 + 250.0 * (-F64(age) / 40.0).exp()
    widths.push(Width((trend * factor * (0.17 * rng.normal()).exp()).round()))
  }

  if kind is :miscounted { _ = widths.remove(rings / 2) }
  outer: Outer = if kind is :hewn { :missing(LostRings(1 + rng.below(lost))) } else { :bark }
  last_ring = home.first_year + start + rings - 1
  KnownBeam { beam: Beam { name, outer, widths }, kind, last_ring, felled: last_ring + lost }
}

// The sample as a file, with each beam's true date in a comment.
pub fn Sample.file_text(self) -> Text {
  var text = "# Made-up timbers. Widths run from the oldest ring to the youngest.\n"
  for known in @beams {
    outer = match known.beam.outer {
      :bark => "bark"
      :missing(lost) => "missing {lost}"
    }

    text.add("\n# {known.truth()}\nbeam {known.beam.name}\nouter {outer}\n")
    add_widths(edit text, known.beam.widths)
  }

  for chronology in @chronologies {
    text.add("\nchronology {chronology.name}\nfirst-year {years.text(chronology.first_year)}\n")
    add_widths(edit text, chronology.widths)
  }

  text
}

fn KnownBeam.truth(self) -> Text {
  dates = "last ring {years.text(@last_ring)}, felled {years.text(@felled)}"
  match @kind {
    :whole | :hewn => "Truth: {dates}"
    :miscounted => "Truth: a ring was overlooked in measuring; {dates}"
    :stranger => "Truth: from none of these regions"
  }
}

fn add_widths(edit text: Text, widths: [Width]) {
  for row in widths.chunks(20) { text.add(row.map(width => "{width}").join(" ") + "\n") }
}

// Finds each beam's best years. They're exactly those that scoring every position in full gives.
import parallel
import ./pattern { Pattern }
import ./ranking { Candidate, Shortlist, TValue }
import ./reference { Reference, SizeRange }
import ./rough { group_size, team_size }
import ./screen { Lead, Screen, Survey }
import ./series { edge_rings }
import ./sliding { PairCount, Score, Track }

// Chronologies are screened about this many years at a time, so that a survey stays in the cache.
const years_per_screen = 65_536

// Below this t-value, a screen would let too much through to be worth using.
const least_screened = 0.5

// A chronology without its trend.
pub data Master { first_year: i32, indexes: List<F64> }

// Where a reference came from.
type Source { chronology: Size, first_year: i32 }

type Shelf { screen: Screen, sources: List<Source> }

pub type Search {
  shelves: List<Shelf>,
  min_pairs: PairCount,
  longest_screened: Size,
  usable: Size,  // How many chronologies are long enough, and their total size.
  years: Size,
}

// `sizes` has to include that of every beam that will be searched for.
pub fn Search.new(
  masters: [Master],
  sizes: [Size],
  min_pairs: PairCount,
  shelf_years: Size = years_per_screen,
) -> Search {
  usable =
    List.filled_by(masters.size, at => at).filter(at => masters[at].indexes.size >= min_pairs)
  years = usable.sum(at => masters[at].indexes.size)

  // A screen would mostly multiply zeros for a beam that's much longer than the chronologies.
  longest_screened = min(rough.max_beam_size, 2 * years / max(usable.size, 1))
  ranges = Set.of(
    sizes.filter(size => size <= longest_screened).map(size => SizeRange.around(size))
  ).keys()
  references = parallel.map(usable, at => Reference(masters[at].indexes, ranges, min_pairs))

  var shelves = List<Shelf>(), shelved = List<Reference>(), sources = List<Source>(), filled = 0
  for at, reference in take references {
    filled += reference.lead + reference.size
    shelved.push(reference)
    sources.push(Source { chronology: usable[at], first_year: masters[usable[at]].first_year })
    if filled >= shelf_years or at == usable.size - 1 {
      shelves.push(Shelf {
        screen: Screen(shelved.take(), ranges, min_pairs),
        sources: sources.take(),
      })

      filled = 0
    }
  }

  Search { shelves, min_pairs, longest_screened, usable: usable.size, years }
}

// How many positions have enough overlap for a beam of this size.
pub fn Search.tries(self, size: Size) -> Int { @years + @usable * (size - 2 * @min_pairs + 1) }

// Memory that one search leaves for the next.
pub type Workspace { survey: Survey, leads: List<Lead> }

pub fn Workspace.new() -> Workspace { Workspace { survey: Survey(), leads: [] } }

// The beams have to be in order of size, and have at least `min_pairs` items.
pub fn Search.best_years(self, beams: [Track], edit workspace: Workspace) -> List<Shortlist> {
  require beams.size <= team_size

  var shortlists = List.filled_by(beams.size, _ => Shortlist()), patterns = List<Pattern>()
  for beam in beams {
    if beam.size() <= @longest_screened { patterns.push(Pattern(beam)) }
  }

  for shelf in @shelves {
    if not patterns.is_empty() { shelf.screen.survey(patterns, edit workspace.survey) }
    for member, beam in beams {
      edit shortlist = shortlists[member]
      is_done = member < patterns.size
        and shelf.follow_leads(edit workspace, member, patterns[member], @min_pairs, edit shortlist)
      if not is_done { shelf.score_all(beam, @min_pairs, edit shortlist) }
    }
  }

  shortlists
}

// Offers every position that could get a place, or returns false if the scores are too low to tell.
fn Shelf.follow_leads(
  self,
  edit workspace: Workspace,
  member: Size,
  beam: Pattern,
  min_pairs: PairCount,
  edit shortlist: Shortlist,
) -> Bool {
  // The guesses only affect the speed. Rough scores run high, so the bar starts a little lower.
  likely = workspace.survey.guess(member, beam, ranking.max_years)
  var bar = max(0.82 * likely, shortlist.bar())
  while bar >= least_screened {
    @screen.find_leads(workspace.survey, member, beam, bar, edit workspace.leads)

    // The likeliest go first, so that their scores rule out most of the others.
    for lead in workspace.leads {
      if lead.t_limit >= likely {
        @follow(workspace.survey, member, beam, lead, min_pairs, edit shortlist)
      }
    }

    for lead in workspace.leads {
      if shortlist.bar() <= lead.t_limit < likely {
        @follow(workspace.survey, member, beam, lead, min_pairs, edit shortlist)
      }
    }

    if shortlist.bar() >= bar { return true }
    bar = max(shortlist.bar(), min(0.75 * bar, 4.0))
  }

  false
}

simd fn Shelf.follow(
  self,
  survey: Survey,
  member: Size,
  beam: Pattern,
  lead: Lead,
  min_pairs: PairCount,
  edit shortlist: Shortlist,
) {
  reference = @screen.references[lead.reference]
  source = @sources[lead.reference]
  limits = @screen.t_limits(survey, member, beam, lead)
  for at in 0..group_size {
    shift = lead.shift + at
    if limits[at] < max(shortlist.bar(), least_screened) { continue }
    if limits[at] < shortlist.bar_for(source.last_ring(shift, beam.size())) { continue }
    if min_pairs - beam.size() <= shift <= reference.size - min_pairs {
      shortlist.offer(source.candidate(reference.score(beam, shift), beam.size()))
    }
  }
}

fn Shelf.score_all(self, beam: Track, min_pairs: PairCount, edit shortlist: Shortlist) {
  for at, reference in @screen.references {
    sliding.slide(beam, Track(reference.indexes()), min_pairs, score => {
      if score.t_value >= shortlist.bar() {
        shortlist.offer(@sources[at].candidate(score, beam.size()))
      }
    })
  }
}

// Both series lost the same number of rings at the start, so a shift counts rings too.
fn Source.last_ring(self, shift: Int, beam_size: Size) -> Int {
  @first_year + shift + beam_size + 2 * edge_rings - 1
}

fn Source.candidate(self, score: Score, beam_size: Size) -> Candidate {
  Candidate {
    last_ring: @last_ring(score.shift, beam_size),
    chronology: @chronology,
    shared_rings: score.pairs + 2 * edge_rings,
    correlation: score.correlation,
    t_value: TValue(score.t_value),
  }
}

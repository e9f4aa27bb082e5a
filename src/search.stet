// Finds each beam's best years. They're exactly those that scoring every position in full gives.
part proofs/search

import masks
import parallel
import ./alignment { Alignment }
import ./calendar { Span }
import ./pattern { Overlap, Pattern }
import ./ranking { Candidate, Shortlist, TValue }
import ./reference { Reference, SizeRange }
import ./rough { quad_size, team_size }
import ./screen { Contender, Quad, Lead, Screen, Survey, includes }
import ./series { edge_rings }
import ./sliding { PairCount, Score, Track }

// Chronologies are screened about this many years at a time, so that a survey stays in the cache.
const years_per_screen = 65_536

// Below this t-value, a screen would let too much through to be worth using.
const least_screened = 0.5

// A chronology without its trend.
pub data Master { first_year: i32, indexes: List<F64> }

spec fn span_of(first_year: Int, indexes: Int) -> Span {
  Span { first_year, last_year: first_year + indexes + 2 * edge_rings - 1 }
}

spec fn index_count(span: Span) -> Int { span.last_year - span.first_year + 1 - 2 * edge_rings }

// Where a reference came from.
type Source { chronology: Size, first_year: i32 }

// Some chronologies that are screened together.
type Shelf { screen: Screen, sources: List<Source> }

// Whether each reference has the years of the chronology that it's said to come from.
spec fn Shelf.is_from(self, spans: [Span]) -> Bool { are_from(@screen.references, @sources, spans) }

spec fn are_from(references: [Reference], sources: [Source], spans: [Span]) -> Bool {
  sources.size == references.size and every at, source in sources {
    source.chronology < spans.size
      and spans[source.chronology] == span_of(source.first_year, references[at].size)
  }
}

pub type Search {
  pub readonly spans: ProofOnly<List<Span>>,  // One for each master.
  shelves: List<Shelf>,
  min_pairs: PairCount,
  longest_screened: Size,
  usable: Size,  // How many chronologies are long enough, and their total size.
  years: Size,
}
  claim every shelf in @shelves {
    shelf.is_from(@spans) and shelf.screen.min_pairs == @min_pairs
  }
  // Each chronology whose positions are counted as tries is on a shelf, to be searched.
  claim every at, span in @spans {
    if index_count(span) >= @min_pairs { is_shelved(@shelves, at) }
  }
  claim every span in @spans { index_count(span) >= 0 }
  claim @usable == @spans.count(span => index_count(span) >= @min_pairs)
  claim @years == @spans.sum(span => usable_years(span, @min_pairs))

spec fn is_shelved(shelves: [Shelf], chronology: Int) -> Bool {
  any shelf in shelves {
    any source in shelf.sources { source.chronology == chronology }
  }
}

spec fn usable_years(span: Span, min_pairs: Int) -> Int {
  if index_count(span) >= min_pairs { index_count(span) } else { 0 }
}

pub spec fn Search.min_overlap(self) -> Int { @min_pairs + 2 * edge_rings }

// `sizes` has to include that of every beam that will be searched for.
pub fn Search.new(
  masters: [Master],
  sizes: [Size],
  min_pairs: PairCount,
  shelf_years: Size = years_per_screen,
) -> Search {
  claim result.spans == masters.map(master => span_of(master.first_year, master.indexes.size))
  claim result.min_overlap() == min_pairs + 2 * edge_rings

  spec spans = masters.map(master => span_of(master.first_year, master.indexes.size))
  usable =
    List.filled_by(masters.size, at => at).filter(at => masters[at].indexes.size >= min_pairs)
  years = usable.sum(at => masters[at].indexes.size)

  // A screen would mostly multiply zeros for a beam that's much longer than the chronologies.
  longest_screened = min(rough.max_beam_size, 2 * years / max(usable.size, 1))
  ranges = Set.of(
    sizes.filter(size => size <= longest_screened).map(size => SizeRange.around(size))
  ).keys()
  references = parallel.map(usable, at => Reference(masters[at].indexes, ranges, min_pairs))

  var shelves = List<Shelf>(), shelved = List<Reference>(), sources = List<Source>(), filled = 0
  spec made = references
  for at, reference in take references {
    invariant are_from(shelved, sources, spans)
    invariant every shelf in shelves {
      shelf.is_from(spans) and shelf.screen.min_pairs == min_pairs
    }

    invariant at < usable.size or sources.is_empty()
    invariant every done in 0..at {
      is_shelved(shelves, usable[done])
        or any source in sources { source.chronology == usable[done] }
    }

    prove reference.size == made[at].size == masters[usable[at]].indexes.size
    filled += reference.lead + reference.size
    shelved.push(reference)
    sources.push(Source { chronology: usable[at], first_year: masters[usable[at]].first_year })
    if filled >= shelf_years or at == usable.size - 1 {
      shelves.push(Shelf {
        screen: Screen(shelved.take(), ranges, min_pairs),
        sources: sources.take(),
      })

      filled = 0
    }
  }

  Search {
    spans: proof_only(spans),
    shelves,
    min_pairs,
    longest_screened,
    usable: usable.size,
    years,
  }
}

// How many positions have enough overlap for a beam of this size.
pub fn Search.tries(self, size: Size) -> Int {
  claim if size >= @min_pairs {
    result == calendar.all_positions(@spans, size + 2 * edge_rings, @min_overlap())
  } by {
    count_all_positions(@spans, size, @min_pairs)
  }

  @years + @usable * (size - 2 * @min_pairs + 1)
}

// The indexes of a beam and of a chronology that a candidate of this search lays side by side.
pub fn Search.compared(self, beam: [F64], candidate: Candidate) -> Alignment {
  for shelf in @shelves {
    at = shelf.sources.find_where(source => source.chronology == candidate.chronology) else continue
    shift = candidate.last_ring - shelf.sources[at].last_ring(0, beam.size)
    pairs = candidate.shared_rings - 2 * edge_rings
    indexes = shelf.screen.references[at].narrow_indexes()[max(shift, 0)..]
    skipped = max(-shift, 0)
    return Alignment {
      skipped,
      beam: beam[skipped..][..pairs],
      chronology: indexes[..pairs],
      following: indexes.get(pairs),
    }
  }

  panic("a candidate's chronology is on a shelf")
}

pub spec fn Search.lists_positions(self, size: Int, shortlist: Shortlist) -> Bool {
  every listed in shortlist.candidates {
    calendar.is_position(@spans, size + 2 * edge_rings, @min_overlap(), listed)
  }
}

// The beams have to be in order of size, and have at least `min_pairs` items.
pub fn Search.best_years(self, beams: [Track], edit survey: Survey) -> List<Shortlist> {
  require beams.size <= team_size
  claim result.size == beams.size
  claim every member, shortlist in result { @lists_positions(beams[member].size(), shortlist) }

  var shortlists = List.filled_by(beams.size, _ => Shortlist()), patterns = List<Pattern>()
  for beam in beams {
    invariant every member, pattern in patterns { pattern.size() == beams[member].size() }

    if beam.size() > @longest_screened { break }
    patterns.push(Pattern(beam))
  }

  for shelf in @shelves {
    // The earlier shelves have listed only real positions.
    invariant every at, listed in shortlists { @lists_positions(beams[at].size(), listed) }

    if not patterns.is_empty() { shelf.screen.survey(patterns, edit survey) }
    for member, beam in beams {
      edit shortlist = shortlists[member]
      is_done = member < patterns.size
        and shelf.follow_leads(edit survey, member, patterns[member], edit shortlist)
      if not is_done { shelf.score_all(beam, edit shortlist) }
    }
  }

  shortlists
}

// One position of a survey, with all that the search would work out about it.
data Position {
  quad: Quad,
  at: Offset,       // Which of the quad's shifts it is.
  is_within: Bool,  // Whether the whole beam lies on the chronology.
  contender: Contender,
  candidate: Candidate,
}

type Offset = Int where 0 <= it < quad_size

// Whether the position gets past every limit for this t-value. That it does for any up to its own
// is a matter of floats and norms, and is only tested.
fn Shelf.passes_limits(self, survey: Survey, beam: Pattern, position: Position, bar: F64) -> Bool {
  Position { quad, at, is_within, contender, .. } = position
  is_lead = if is_within {
    quad.score >= screen.least_within(beam, bar)
  } else {
    survey.passes_at_ends(beam, quad, screen.least_at_ends(beam, bar, @screen.min_pairs))
  }

  is_lead
    and contender.overlap.allows(quad.lead.reach, bar)
    and passes_closer_look(contender, at, bar)
}

fn passes_closer_look(contender: Contender, at: Offset, bar: F64) -> Bool {
  contender.overlap.allows(contender.reach(), bar)
    and contender.overlap.allows(contender.reaches[at], bar)
}

// Whether this really is one of the member's positions, and no limit is below its full score.
spec fn Shelf.limits_hold(
  self,
  survey: Survey,
  member: Size,
  beam: Pattern,
  position: Position,
) -> Bool {
  opaque

  survey.has(member, beam, position.quad)
    and @position(survey, member, beam, position.quad, position.at) is some(real)
    and identical(position, real)
    and every bar: F64 {
      if least_screened <= bar <= position.candidate.t_value {
        @passes_limits(survey, beam, position, bar)
      }
    }
}

// It's none if there's too little overlap. Only claims and tests call this and `passes_limits`.
fn Shelf.position(
  self,
  survey: Survey,
  member: Size,
  beam: Pattern,
  quad: Quad,
  at: Offset,
) -> Position? {
  lead = quad.lead
  candidate = try @candidate_at(beam, lead.reference, lead.shift + at)
  is_within = candidate.shared_rings == beam.size() + 2 * edge_rings
  contender = @contender(survey.range(member), beam, lead, is_within, beam.whole())
  Position { quad, at, is_within, contender, candidate }
}

// The likeliest leads go first, so that their scores rule out most of the others. Those that hang
// over an end have the loosest limits, so they go last.
type Stage = likeliest | others | at_ends

// Offers every position that could get a place, or returns false if too few can be ruled out.
simd fn Shelf.follow_leads(
  self,
  edit survey: Survey,
  member: Size,
  beam: Pattern,
  edit shortlist: Shortlist,
) -> Bool {
  claim @has_improved(beam.size(), old shortlist, shortlist)

  // A position is only passed over if one of its limits is wrong.
  claim every position: Position {
    if result and @limits_hold((old survey).contents(), member, beam, position) {
      shortlist.covers(position.candidate)
    }
  }

  // The guesses only affect the speed. Rough scores run high, so the bar starts a little lower.
  whole = beam.whole()
  likely = survey.guess(member, beam, ranking.max_years)
  var bar = max(0.82 * whole.t_limit(likely), shortlist.bar())

  // Following more leads than this would take longer than scoring every position in full.
  var budget = 32 + survey.quads() / 4
  spec surveyed = survey.contents()
  while bar >= least_screened {
    prove every position: Position {
      if @is_owed(surveyed, member, beam, position, bar, shortlist) {
        surveyed.has(member, beam, position.quad) and @passes_limits(surveyed, beam, position, bar)
      }
    } by {
      what_limits_give(self, surveyed, member, beam, position, bar)
    }

    var leads = survey.leads_within(member, beam, bar), end: Size = 0
    for done, stage in Stage.all {
      invariant identical(survey.contents(), surveyed)
        and end <= leads.size
        and (done > 0 or end == 0)
      invariant every position: Position {
        if @is_owed(surveyed, member, beam, position, bar, shortlist) {
          if position.is_within {
            done < 2 and includes(leads[end..], position.quad.lead)
          } else {
            done < 3
          }
        }
      }

      needed = max(bar, shortlist.bar())
      prove every position: Position {
        if @is_owed(surveyed, member, beam, position, bar, shortlist) {
          needed <= position.candidate.t_value
            and @passes_limits(surveyed, beam, position, needed)
            and @contends(beam, position, needed)
            and @is_looked_at(surveyed, member, beam, position)
        }
      } by {
        what_limits_give(self, surveyed, member, beam, position, needed)
      }

      start = if stage is :others { end } else { 0 }
      if stage is :at_ends {
        leads = survey.leads_at_ends(member, beam, needed, @screen.min_pairs)
      }

      end = start + match stage {
        :likeliest => move_to_front(edit leads, lead => lead.reach >= likely)
        :others => move_to_front(edit leads[start..], lead => whole.allows(lead.reach, needed))
        :at_ends =>
          move_to_front(edit leads, lead => @overlap(beam, lead).allows(lead.reach, needed))
      }

      prove every position: Position {
        if @is_owed(surveyed, member, beam, position, bar, shortlist)
            and position.is_within == (stage is not :at_ends) {
          includes(leads[start..end], position.quad.lead)
            or (stage is :likeliest and includes(leads[end..], position.quad.lead))
        }
      }

      budget -= end - start
      if budget < 0 { return false }

      // Looking at them all before deciding on any lets the processor overlap their loads.
      contenders = leads[start..end].map(
        lead => @contender(survey.range(member), beam, lead, stage is not :at_ends, whole)
      )

      @offer_best(beam, contenders, needed, edit shortlist)
    }

    if shortlist.bar() >= bar { return true }
    bar = max(shortlist.bar(), min(0.75 * bar, 4.0))
  }

  false
}

inline fn Shelf.contender(
  self,
  range: Size,
  beam: Pattern,
  lead: Lead,
  is_within: Bool,
  whole: Overlap,
) -> Contender {
  @screen.look_closer(range, beam, lead, if is_within { whole } else { @overlap(beam, lead) })
}

inline fn Shelf.overlap(self, beam: Pattern, lead: Lead) -> Overlap {
  beam.overlap(lead.shift, @screen.references[lead.reference].size, @screen.min_pairs)
}

// Puts the items that pass first, and returns their number. It has no branch to mispredict.
inline fn move_to_front<T: Plain>(edit items: [T], passes: fn(T) -> Bool) -> Size {
  claim result <= items.size
  claim every item in old items {
    if passes(item) { includes(items[..result], item) } else { includes(items[result..], item) }
  }

  var front: Size = 0
  for at in 0..items.size {
    invariant front <= at
      and every left in at..items.size { identical(items[left], (old items)[left]) }
    invariant every done in 0..at {
      item = (old items)[done]
      if passes(item) {
        any k in 0..front { identical(items[k], item) }
      } else {
        any k in front..at { identical(items[k], item) }
      }
    }

    has_passed = passes(items[at])
    items.swap(front, at)
    front += Int(has_passed)
  }

  front
}

// Offers those of the contenders' positions that could both get a place and reach `bar`.
inline fn Shelf.offer_best(
  self,
  beam: Pattern,
  take contenders: List<Contender>,
  bar: F64,
  edit shortlist: Shortlist,
) {
  claim @has_improved(beam.size(), old shortlist, shortlist)
  claim every position: Position {
    if includes(old contenders, position.contender) and @contends(beam, position, bar) {
      shortlist.covers(position.candidate)
    }
  }

  contenders.truncate(
    move_to_front(edit contenders, each => each.overlap.allows(each.reach(), bar))
  )

  // The best one's year is often found in many chronologies, and then the rest needn't be scored.
  best = contenders.find_max_by(each => each.reach()) else return
  contenders.swap(0, best)
  prove every position: Position {
    if includes(old contenders, position.contender) and @contends(beam, position, bar) {
      includes(contenders, position.contender)
    }
  }

  for done, contender in contenders {
    invariant every position: Position {
      if includes(contenders[..done], position.contender) and @contends(beam, position, bar) {
        shortlist.covers(position.candidate)
      }
    }

    @offer_shifts(beam, contender, bar, edit shortlist)
  }
}

// The same for one contender.
inline fn Shelf.offer_shifts(
  self,
  beam: Pattern,
  contender: Contender,
  bar: F64,
  edit shortlist: Shortlist,
) {
  claim @has_improved(beam.size(), old shortlist, shortlist)
  claim every position: Position {
    if identical(contender, position.contender) and @contends(beam, position, bar) {
      shortlist.covers(position.candidate)
    }
  }

  needed = max(bar, shortlist.bar())
  var shifts = allowed_shifts(contender, needed)
  while shifts != 0 {
    invariant every position: Position {
      if identical(contender, position.contender) and @contends(beam, position, bar) {
        shortlist.covers(position.candidate) or has_bit(shifts, position.at)
      }
    }

    at = masks.first_set_bit(shifts)
    shifts = masks.clear_first_set_bit(shifts)
    shift = contender.shift + at
    for_year = shortlist.bar_for(@sources[contender.reference].last_ring(shift, beam.size()))
    if for_year <= needed or contender.overlap.allows(contender.reaches[at], for_year) {
      if @candidate_at(beam, contender.reference, shift) is some(candidate) {
        shortlist.offer(candidate)
      }
    }
  }
}

inline fn allowed_shifts(contender: Contender, bar: F64) -> u64 {
  claim every at in 0..quad_size {
    has_bit(result, at) == contender.overlap.allows(contender.reaches[at], bar)
  }

  var shifts = u64(0)
  for at in 0..quad_size {
    shifts |= u64(contender.overlap.allows(contender.reaches[at], bar)) << at
  }

  shifts
}

// Scores a position in full, if it has enough overlap.
inline fn Shelf.candidate_at(self, beam: Pattern, at: Size, shift: Int) -> Candidate? {
  claim if result is some(candidate) {
    @has_position(beam.size(), candidate)
      and candidate.last_ring == @sources[at].last_ring(shift, beam.size())
  }

  reference = @screen.references[at]
  if sliding.pairs_at(shift, beam.size(), reference.size) < @screen.min_pairs { return none }
  @sources[at].candidate(reference.score(beam, shift), beam.size())
}

fn Shelf.score_all(self, beam: Track, edit shortlist: Shortlist) {
  claim @has_improved(beam.size(), old shortlist, shortlist)

  for at, reference in @screen.references {
    invariant @has_improved(beam.size(), old shortlist, shortlist)

    sliding.slide(beam, Track(reference.indexes()), @screen.min_pairs, score => {
      if score.t_value >= shortlist.bar() {
        shortlist.offer(@sources[at].candidate(score, beam.size()))
      }
    })
  }
}

// Both series lost the same number of rings at the start, so a shift counts rings too.
fn Source.last_ring(self, shift: Int, beam_size: Size) -> Int {
  // Counting back from this year puts each ring in the year of the one that it was compared with.
  claim every ring in 0..beam_size + 4 {
    result - (beam_size + 3 - ring) == @first_year + (ring + shift)
  }

  @first_year + shift + beam_size + 2 * edge_rings - 1
}

fn Source.candidate(self, score: Score, beam_size: Size) -> Candidate {
  Candidate {
    last_ring: @last_ring(score.shift, beam_size),
    chronology: @chronology,
    shared_rings: score.pairs + 2 * edge_rings,
    correlation: score.correlation,
    t_value: TValue(score.t_value),
  }
}

// A source term and a target term in one meaning, with the links that say so.
import ./labels { Agreement }
import ./lines { Citation }
import ./links { Link }
import ./lists { Side }
import ./terms { Term }

// From the surest to the least sure.
pub type Status = direct | checked | confirmed | tentative

// `source` and `target` are the keys of the two terms. `checked_by` cites a yes.
pub type Pair {
  pub readonly source: Text,
  pub readonly target: Text,
  pub readonly links: List<Link>,
  pub readonly agreement: Agreement,
  pub readonly checked_by: Citation? = none,
}
  claim @links.size > 0
  claim every link in @links { translates(link, @source, @target) }
  claim every link in @links { has_labels_of(@agreement, link) }

// That a route's two entries share a word is Route's own claim.
pub spec fn translates(link: Link, source: Str, target: Str) -> Bool {
  match link {
    :direct(entry) => has_term(entry.from, source) and has_term(entry.to, target)
    :route(route) => has_term(route.first.from, source) and has_term(route.second.to, target)
  }
}

pub spec fn has_term(side: Side, key: Str) -> Bool {
  any term in side.terms { term.name.key == key }
}

spec fn pass_through_different_languages(a: Link, b: Link) -> Bool {
  a is :route(x) and b is :route(y) and x.first.to.language != y.first.to.language
}

pub spec fn has_labels_of(agreement: Agreement, link: Link) -> Bool {
  agreement.members.has(link.first().labels) and agreement.members.has(link.last().labels)
}

// Whichever two of the links' entries you take, their labels don't conflict.
pub spec fn are_compatible(a: Link, b: Link) -> Bool {
  labels.never_conflict([a.first().labels, a.last().labels, b.first().labels, b.last().labels])
}

// Starts from the labels of two links, and then takes in each link that fits, in the order found.
fn Pair.around(source: Str, target: Str, seed: Link, partner: Link, found: [Link]) -> Pair {
  proved require every link in found { translates(link, source, target) }
  proved require found.has(seed), agree(seed, partner)
  claim result.source == source and result.target == target and result.checked_by is none
  claim cites_only(result, found) and cites_all_that_fit(result, found)
  claim has_labels_of(result.agreement, seed) and has_labels_of(result.agreement, partner)

  var agreement = Agreement.new(), cited = List<Link>()
  add_labels(edit agreement, seed)
  add_labels(edit agreement, partner)
  for at, link in found {
    invariant has_labels_of(agreement, seed) and has_labels_of(agreement, partner)
    invariant every earlier in found[..at] {
      if fits(agreement, earlier) { cited.has(earlier) }
    }

    if not fits(agreement, link) { continue }
    add_labels(edit agreement, link)
    cited.push(link)
  }

  Pair { source, target, links: cited, agreement }
}

spec fn cites_all_that_fit(pair: Pair, found: [Link]) -> Bool {
  every link in found {
    if fits(pair.agreement, link) { pair.links.has(link) }
  }
}

fn fits(agreement: Agreement, link: Link) -> Bool {
  not link.has_conflict()
    and agreement.admits(link.first().labels)
    and agreement.admits(link.last().labels)
}

fn add_labels(edit agreement: Agreement, link: Link) {
  proved require fits(agreement, link)

  agreement.add(link.first().labels)
  agreement.add(link.last().labels)
}

pub fn Pair.status(self) -> Status {
  claim (result == :direct) == any link in @links { link is :direct(_) }
  claim if result != :direct { (result == :checked) == (@checked_by is not none) }
  claim if result != :direct and result != :checked {
    (result == :confirmed) == any a in @links {
      any b in @links { pass_through_different_languages(a, b) }
    }
  }

  if @links.any(link => link is :direct(_)) { return :direct }
  if @checked_by is not none { return :checked }
  if @links.any(link => link.pivot() != @links[0].pivot()) { :confirmed } else { :tentative }
}

// A direct pair needs no check, and is left as it is.
pub fn Pair.checked(take self, yes: Citation) -> Pair {
  claim differ_only_in_check(result, old self)
  claim result.checked_by
    == if (old self).status() == :direct { (old self).checked_by } else { yes }

  if @status() == :direct { self } else { Pair { ..self, checked_by: yes } }
}

pub spec fn differ_only_in_check(a: Pair, b: Pair) -> Bool {
  a.source == b.source
    and a.target == b.target
    and a.links == b.links
    and a.agreement == b.agreement
}

pub fn Pair.source_term(self) -> Term {
  claim result.name.key == @source

  merged(@source, @links.map(link => link.first().from))
}

pub fn Pair.target_term(self) -> Term {
  claim result.name.key == @target

  merged(@target, @links.map(link => link.last().to))
}

// Returns the term as the first line spells it, with the abbreviations that any line gives it.
fn merged(key: Str, sides: [Side]) -> Term {
  written = sides.flat_map(side => side.terms.filter(term => term.name.key == key))
  var term = written[0]
  for short in written.flat_map(other => other.abbreviations) { term.add_abbreviation(short) }
  term
}

// Returns the pairs that the links give. A link whose own two entries conflict gives none.
pub fn gather(all_links: [Link]) -> List<Pair> {
  claim every pair in result { cites_only(pair, all_links) and pair.checked_by is none }
  claim every source: Text {
    every target: Text { are_all_cited(result, source, target, all_links) }
  }

  by_terms = group_by_terms(all_links)
  var pairs = List<Pair>()
  for (source, target), found in by_terms {
    invariant every terms, _ in by_terms {
      if not _rest.has(terms) { are_all_cited(pairs, terms.0, terms.1, all_links) }
    }

    pairs.append(separate_meanings(source, target, found))
  }

  pairs
}

pub spec fn cites_only(pair: Pair, found: [Link]) -> Bool {
  every link in pair.links { found.has(link) }
}

// Each link between the two terms is in a pair that's as sure as any other link could make it.
pub spec fn are_all_cited(pairs: [Pair], source: Str, target: Str, found: [Link]) -> Bool {
  every a in found {
    every b in found {
      if translates(a, source, target) and translates(b, source, target) and are_compatible(a, b) {
        any pair in pairs {
          pair.source == source
            and pair.target == target
            and pair.links.has(a)
            and is_as_sure_as(pair, a, b)
        }
      }
    }
  }
}

spec fn is_as_sure_as(pair: Pair, a: Link, b: Link) -> Bool {
  if a is :direct(_) or b is :direct(_) {
    pair.status() == :direct
  } else {
    pair.status() != :tentative or not pass_through_different_languages(a, b)
  }
}

// The links that give each source term and target term.
type LinksByTerms = Map<(Text, Text), List<Link>>

spec fn is_sound(by_terms: LinksByTerms, all_links: [Link]) -> Bool {
  every terms, found in by_terms {
    every link in found { all_links.has(link) and translates(link, terms.0, terms.1) }
  }
}

spec fn is_filed(by_terms: LinksByTerms, link: Link, source: Text, target: Text) -> Bool {
  by_terms.get((source, target)) is some(found) and found.has(link)
}

spec fn is_complete(by_terms: LinksByTerms, all_links: [Link]) -> Bool {
  every link in all_links {
    every source in link.first().from.terms {
      every target in link.last().to.terms {
        is_filed(by_terms, link, source.name.key, target.name.key)
      }
    }
  }
}

fn group_by_terms(all_links: [Link]) -> LinksByTerms {
  claim is_sound(result, all_links) and is_complete(result, all_links)

  var by_terms = LinksByTerms()
  for at, link in all_links {
    invariant is_sound(by_terms, all_links) and is_complete(by_terms, all_links[..at])

    for source_at, source in link.first().from.terms {
      invariant is_sound(by_terms, all_links) and is_complete(by_terms, all_links[..at])
      invariant every done in link.first().from.terms[..source_at] {
        every target in link.last().to.terms {
          is_filed(by_terms, link, done.name.key, target.name.key)
        }
      }

      for target_at, target in link.last().to.terms {
        invariant is_sound(by_terms, all_links) and is_complete(by_terms, all_links[..at])
        invariant every done in link.first().from.terms[..source_at] {
          every other in link.last().to.terms {
            is_filed(by_terms, link, done.name.key, other.name.key)
          }
        }

        invariant every done in link.last().to.terms[..target_at] {
          is_filed(by_terms, link, source.name.key, done.name.key)
        }

        edit found = by_terms.get_or_insert((source.name.key, target.name.key), [])

        // A cell may have the same term twice.
        if found.last() != link { found.push(link) }
      }
    }
  }

  by_terms
}

// Two terms may translate each other in several subjects, as "virus" does. Each subject is a pair
// of its own, and an unlabeled link supports them all.
//
// A pair starts from two links, because one that grew from a single link could take in a label that
// shuts out the very route that confirms it.
fn separate_meanings(source: Str, target: Str, found: [Link]) -> List<Pair> {
  proved require every link in found { translates(link, source, target) }
  claim every pair in result { cites_only(pair, found) and pair.checked_by is none }
  claim are_all_cited(result, source, target, found)

  seeds = one_of_each_kind(found)
  var pairs = List<Pair>()
  for at, seed in seeds {
    invariant every pair in pairs {
      pair.source == source
        and pair.target == target
        and pair.checked_by is none
        and cites_only(pair, found)
        and cites_all_that_fit(pair, found)
    }

    invariant every a in seeds[..at] {
      every b in seeds {
        if agree(a, b) {
          any pair in pairs {
            fits(pair.agreement, a) and Int(pair.status()) <= Int(status_together(a, b))
          }
        }
      }
    }

    partner = best_partner(seed, seeds)
    best = status_together(seed, partner)
    if not pairs.any(pair => fits(pair.agreement, seed) and Int(pair.status()) <= Int(best)) {
      pairs.push(Pair.around(source, target, seed, partner, found))
    }
  }

  pairs
}

// Links of one kind always go into the same pairs, so the search only has to try one of them.
fn one_of_each_kind(found: [Link]) -> List<Link> {
  claim every kind in result { found.has(kind) and not kind.has_conflict() }
  claim every link in found {
    link.has_conflict() or any kind in result { is_same_kind(kind, link) }
  }

  var kinds = List<Link>()
  for link in found {
    if not link.has_conflict() and not kinds.any(kind => is_same_kind(kind, link)) {
      kinds.push(link)
    }
  }

  kinds
}

fn is_same_kind(a: Link, b: Link) -> Bool {
  a.pivot() == b.pivot()
    and a.first().labels == b.first().labels
    and a.last().labels == b.last().labels
}

// Returns the link that makes the seed surest, or the seed itself if none adds anything.
fn best_partner(seed: Link, others: [Link]) -> Link {
  claim result == seed or (others.has(result) and agree(seed, result))
  claim every other in others {
    if agree(seed, other) {
      Int(status_together(seed, result)) <= Int(status_together(seed, other))
    }
  }

  var best = seed
  for other in others {
    if Int(status_together(seed, other)) < Int(status_together(seed, best)) and agree(seed, other) {
      best = other
    }
  }

  best
}

fn status_together(a: Link, b: Link) -> Status {
  if a is :direct(_) or b is :direct(_) { return :direct }
  if a.pivot() != b.pivot() { :confirmed } else { :tentative }
}

// Says whether no two of the links' entries conflict.
fn agree(a: Link, b: Link) -> Bool {
  claim result == are_compatible(a, b)

  not a.has_conflict()
    and not b.has_conflict()
    and not labels.conflict(a.first().labels, b.first().labels)
    and not labels.conflict(a.first().labels, b.last().labels)
    and not labels.conflict(a.last().labels, b.first().labels)
    and not labels.conflict(a.last().labels, b.last().labels)
}

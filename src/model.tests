// A slow, plain version of the rules, written from SPEC.md and NOTES.md. It uses none of the
// server's code. Reporters, reports, findings and products are numbered from 0, and dates are days
// of a month.
import json { Json }

pub type Index = Int where 0 <= it < 4
pub type Indexes = List<Index> where it.size <= 3

// There are four findings at first, so the last of these is unknown until a split makes it.
pub type FindingIndex = Int where 0 <= it < 5
pub type Version = Int where 0 <= it < 3

// There are two reporters, who have two reports each.
pub fn reporter_of(report: Int) -> Int { report % 2 }

pub fn date_of(day: Int) -> Text { "2027-06-1{day}" }

fn summary_of(finding: Int) -> Text {
  if finding < 4 { "finding {finding}" } else { "Lid" }
}

// Each report begins with version 0.
pub fn description_of(version: Int) -> Text {
  if version == 0 { "About a flaw" } else { "About flaw {version}" }
}

// What's sent for a link. A field that's none is left out, and `some(none)` is a null.
pub data Terms { label: Version?? = none, question: Version? = none, counts_from: Index? = none }

fn every_terms() -> List<Terms> {
  labels: List<Version??> = [none, some(none), some(0), some(1)]
  labels.flat_map(label => {
    asking = List.filled_by(2, question => Terms { label, question })
    counting = List.filled_by(3, counts_from => Terms { label, counts_from })
    asking + counting + [Terms { label }, Terms { label, question: 0, counts_from: 0 }]
  })
}

pub type Action =
  | complete(Index)
  | reword(report: Index, version: Version)
  | withdraw(Index)
  | supplement(Index)
  | reject(Index)
  | reinstate(Index)
  | promise(report: Index, day: Index)
  | link(finding: FindingIndex, report: Index)
  | link_with(finding: FindingIndex, report: Index, terms: Terms)
  | change_link(finding: FindingIndex, report: Index, terms: Terms)
  | unlink(finding: FindingIndex, report: Index)
  | affect(finding: FindingIndex, product: Index)
  | unaffect(finding: FindingIndex, product: Index)
  | fix(finding: FindingIndex, product: Index, version: Version)
  | unfix(finding: FindingIndex, product: Index)
  | merge(finding: FindingIndex, into: FindingIndex)
  | separate(FindingIndex)
  | split(finding: FindingIndex, reports: Indexes)

pub fn every_action() -> List<Action> {
  var actions = List<Action>()
  for n in 0..4 {
    actions += [:complete(n), :supplement(n), :withdraw(n), :reject(n), :reinstate(n)]
    for version in 0..3 { actions.push(:reword(n, version)) }
    for day in 0..4 { actions.push(:promise(n, day)) }
  }

  for n in 0..5 {
    actions.push(:separate(n))
    for into in 0..5 { actions.push(:merge(n, into)) }
    for other in 0..4 {
      actions += [:link(n, other), :unlink(n, other), :split(n, [other])]
      actions += [:affect(n, other), :unaffect(n, other), :unfix(n, other)]
      for version in 0..3 { actions.push(:fix(n, other, version)) }
      for report in other..4 { actions.push(:split(n, [report, other])) }
      for terms in every_terms() {
        actions += [:link_with(n, other, terms), :change_link(n, other, terms)]
      }
    }
  }

  actions
}

type Basis = waits_on(question: Int) | counts_from(number: Int)

pub type Model {
  // A report and a number: 0 when it became complete, or a supplement's. They're in order of time.
  saved: List<(Int, Int)> = [],
  descriptions: List<Int> = [0, 0, 0, 0],
  withdrawn: Set<Int> = Set(),
  rejected: Set<Int> = Set(),
  promises: Map<Int, Int> = Map(),
  findings: List<Int> = [0, 1, 2, 3],
  pub next_finding: Int = 4,
  merged_into: Map<Int, Int> = Map(),

  // Each pair begins with a finding.
  links: List<(Int, Int)> = [],
  labels: Map<(Int, Int), Int> = Map(),
  bases: Map<(Int, Int), Basis> = Map(),
  answered: Set<(Int, Int)> = Set(),  // the links whose report has said more since their question
  affected: List<(Int, Int)> = [],
  fixes: Map<(Int, Int), Int> = Map(),
}

pub fn Model.new() -> Model { Model {} }

fn Model.head(self, finding: Int) -> Int { @head(@merged_into.get(finding) else return finding) }

fn Model.is_within(self, part: Int, whole: Int) -> Bool {
  part == whole or (@merged_into.get(part) is some(parent) and @is_within(parent, whole))
}

// These ids are the server's, which count from 1.
pub type Answer =
  | done
  | added(id: Int)
  | invalid
  | not_found
  | conflict(code: Text)
  | other_part(ids: List<Int>)

pub fn Answer.is_success(self) -> Bool { self is :done | :added(_) }

// Returns the refusal for a finding that hasn't this report or product in `pairs` itself.
fn Model.lacking(self, pairs: [(Int, Int)], finding: Int, other: Int) -> Answer? {
  if pairs.has((finding, other)) { return none }
  having = @parts(finding).filter(part => pairs.has((part, other)))
  if having.is_empty() { :not_found } else { :other_part(having.map(part => part + 1)) }
}

fn Model.is_complete(self, report: Int) -> Bool { @saved.has((report, 0)) }

fn Model.supplements(self, report: Int) -> Int {
  @saved.count(words => words.0 == report and words.1 > 0)
}

fn Model.save(edit self, report: Int, number: Int) {
  @saved.push((report, number))
  @answered.extend(@links.filter(pair => pair.1 == report))
}

fn Model.closed_to_edits(self, report: Int) -> Answer? {
  if @status(report) != "open" { return :conflict("not_open") }
  if @is_complete(report) { return :conflict("already_complete") }
  none
}

fn Model.can_take(self, report: Int, terms: Terms) -> Bool {
  number = terms.counts_from else return true
  terms.question is none and (number == 0 or @saved.has((report, number)))
}

fn Model.set_terms(edit self, pair: (Int, Int), terms: Terms) {
  if terms.label is some(some(label)) { @labels[pair] = label }
  if terms.label is some(none) { _ = @labels.swap_remove(pair) }
  if terms.question is some(question) {
    @bases[pair] = :waits_on(question)
    @answered.retain(each => each != pair)
  }

  if terms.counts_from is some(number) { @bases[pair] = :counts_from(number) }
}

fn Model.link(edit self, finding: Int, report: Int, terms: Terms) -> Answer {
  pair = (finding, report)
  if not @findings.has(finding) { return :not_found }
  if not @can_take(report, terms) { return :invalid }
  if @links.has(pair) {
    return if terms == Terms {} { :done } else { :conflict("link_exists") }
  }

  if terms.question is none and terms.counts_from is none and @supplements(report) > 0 {
    return :conflict("choose_text")
  }

  @links.push(pair)
  @bases[pair] = :counts_from(0)
  @set_terms(pair, terms)
  :done
}

fn Model.split(edit self, finding: Int, reports: [Index]) -> Answer {
  if reports.is_empty() or Set.of(reports).size < reports.size { return :invalid }
  if reports.any(report => @linked_to(finding, report).is_empty()) { return :not_found }
  others = @parts(finding).filter(part => part != finding)
  having = others.filter(part => reports.any(report => @links.has((part, report))))
  if not having.is_empty() { return :other_part(having.map(part => part + 1)) }

  new = @next_finding
  @next_finding += 1
  for product in @products(finding) { @affected.push((new, product.id - 1)) }
  @findings = (@findings + [new]).sorted()
  for report in reports {
    from = (finding, Int(report))
    to = (new, Int(report))
    @links = @links.filter(pair => pair != from) + [to]
    if @labels.swap_remove(from) is some(label) { @labels[to] = label }
    if @bases.swap_remove(from) is some(basis) { @bases[to] = basis }
    if @answered.has(from) { @answered.add(to) }
  }

  :added(new + 1)
}

pub fn Model.apply(edit self, action: Action) -> Answer {
  match action {
    :complete(report) => {
      if @closed_to_edits(report) is some(refusal) { return refusal }
      @save(report, 0)
    }
    :reword(report, version) => {
      if @closed_to_edits(report) is some(refusal) { return refusal }
      if version != @descriptions[report] and @links.any(pair => pair.1 == report) {
        return :conflict("already_linked")
      }

      @descriptions[report] = version
    }
    :supplement(report) => {
      if @status(report) != "open" { return :conflict("not_open") }
      if not @is_complete(report) { return :conflict("not_complete") }
      if not @bases.any((pair, basis) => pair.1 == report and basis is :waits_on(_)) {
        return :conflict("no_question")
      }

      if @supplements(report) == 20 { return :conflict("too_many_supplements") }
      @save(report, @supplements(report) + 1)
    }
    :withdraw(report) => @withdrawn.add(report)
    :reject(report) => {
      if @withdrawn.has(report) { return :conflict("withdrawn") }
      @rejected.add(report)
    }
    :reinstate(report) => {
      if @withdrawn.has(report) { return :conflict("withdrawn") }
      @rejected.retain(each => each != report)
    }
    :promise(report, day) => {
      if @promises.get(report) is some(promised) and promised < day {
        return :conflict("already_promised")
      }

      @promises[report] = day
    }
    :link(finding, report) => return @link(finding, report, Terms {})
    :link_with(finding, report, terms) => return @link(finding, report, terms)
    :change_link(finding, report, terms) => {
      if @lacking(@links, finding, report) is some(refusal) { return refusal }
      if not @can_take(report, terms) { return :invalid }
      @set_terms((finding, report), terms)
    }
    :unlink(finding, report) => {
      if @lacking(@links, finding, report) is some(refusal) { return refusal }
      @links.retain(pair => pair != (finding, report))
      _ = (@labels.swap_remove((finding, report)), @bases.swap_remove((finding, report)))
    }
    :affect(finding, product) => {
      if not @findings.has(finding) { return :not_found }
      @affected.push_unique((finding, product))
    }
    :unaffect(finding, product) => {
      if @lacking(@affected, finding, product) is some(refusal) { return refusal }
      @affected.retain(pair => pair != (finding, product))
      _ = @fixes.swap_remove((finding, product))
    }
    :fix(finding, product, version) => {
      if @lacking(@affected, finding, product) is some(refusal) { return refusal }
      @fixes[(finding, product)] = version
    }
    :unfix(finding, product) => {
      if @lacking(@fixes.keys(), finding, product) is some(:other_part(ids)) {
        return :other_part(ids)
      }

      if @lacking(@affected, finding, product) is some(refusal) { return refusal }
      _ = @fixes.swap_remove((finding, product))
    }
    :merge(finding, into) => {
      if @merged_into.has(finding) { return :conflict("already_merged") }
      if not @findings.has(finding) or not @findings.has(into) { return :not_found }
      if @is_within(into, finding) { return :conflict("same_finding") }
      @merged_into[finding] = into
    }
    :separate(finding) => {
      if not @findings.has(finding) { return :not_found }
      if @merged_into.swap_remove(finding) is none { return :conflict("not_merged") }
    }
    :split(finding, reports) => return @split(finding, reports)
  }

  :done
}

pub fn Model.actions_that_change_it(self) -> List<Action> {
  every_action().filter(action => {
    var after = copy self
    after.apply(action).is_success() and after != self
  })
}

pub fn Model.actions_that_it_refuses(self) -> List<Action> {
  every_action().filter(action => {
    var after = copy self
    not after.apply(action).is_success()
  })
}

// ## What the server should show
// These have the server's ids, which count from 1. Accounts count from 2, since the admin is first.

pub data Head { id: Int, summary: Text, first_report_id: Int?, disclose_on: Text?, is_fixed: Bool }
pub Head is Json

pub data Part { id: Int, summary: Text, merged_into: Int? }
pub data Product { id: Int, name: Text, listed_by: List<Int>, fixes: List<Text> }

pub data Link { finding_id: Int?, label: Text?, question: Text?, counts_from: Int? }

// The model has no clock, so `counts_at` names the words whose time it is, as in "text 0".
pub data Credit {
  report_id: Int,
  reporter_id: Int,
  reporter_name: Text,
  linked_to: List<Int>,
  credit: Text,
  counts_at: Text?,
  links: List<Link>,
}

pub data Contents { parts: List<Part>, products: List<Product>, credits: List<Credit> }
pub Contents is Json

pub data Standing { id: Int?, credit: Text, is_fixed: Bool, links: List<Link> }
pub data Supplement { number: Int, text: Text }

pub data Report {
  description: Text,
  status: Text,
  promised_on: Text?,
  supplements: List<Supplement>,
  findings: List<Standing>,
}

pub Report is Json

// All that callers can read.
pub data Shown {
  listed: List<Head>,
  findings: List<(Head, Contents)>,
  reports_for_reporters: List<Report>,
  reports_for_staff: List<Report>,
  awaiting_triager: List<Int>,
  awaiting_reporter: List<Int>,
}

const numbers: List<Int> = [0, 1, 2, 3]

fn Model.heads(self) -> List<Int> { @findings.filter(finding => @head(finding) == finding) }

fn Model.parts(self, finding: Int) -> List<Int> {
  @findings.filter(part => @head(part) == @head(finding))
}

fn Model.linked_to(self, finding: Int, report: Int) -> List<Int> {
  @parts(finding).filter(part => @links.has((part, report)))
}

fn Model.basis(self, part: Int, report: Int) -> Basis {
  @bases.get((part, report)) else panic("each link has one")
}

// The words that a triager has accepted for this finding, earliest first.
fn Model.accepted(self, finding: Int) -> List<(Int, Int)> {
  @saved.filter(((report, number)) => {
    @linked_to(finding, report).any(part => @basis(part, report) == :counts_from(number))
  })
}

// The reports that have a time on this finding, earliest first.
fn Model.in_line(self, finding: Int) -> List<Int> {
  var reports = List<Int>()
  for (report, _) in @accepted(finding) { reports.push_unique(report) }
  reports
}

fn Model.reports(self, finding: Int) -> List<Int> {
  in_line = @in_line(finding)
  in_line + numbers.filter(
    report => not in_line.has(report) and not @linked_to(finding, report).is_empty()
  )
}

fn Model.status(self, report: Int) -> Text {
  if @withdrawn.has(report) {
    "withdrawn"
  } else if @rejected.has(report) {
    "rejected"
  } else {
    "open"
  }
}

fn Model.qualifying(self, finding: Int) -> List<Int> {
  @in_line(finding).filter(report => @status(report) == "open")
}

fn Model.credit(self, finding: Int, report: Int) -> Text {
  qualifying = @qualifying(finding)
  if not @is_complete(report) or @status(report) != "open" { return "not_qualified" }
  if not qualifying.has(report) { return "needs_info" }
  if qualifying[0] == report { "first" } else { "duplicate" }
}

fn Model.products(self, finding: Int) -> List<Product> {
  numbers.filter_map(product => {
    listed_by = @parts(finding).filter(part => @affected.has((part, product)))
    if listed_by.is_empty() { return none }
    versions = Set.of(listed_by.filter_map(part => @fixes.get((part, product)))).keys().sorted()
    Product {
      id: product + 1,
      name: "product {product}",
      listed_by: listed_by.map(part => part + 1),
      fixes: versions.map(version => "2.{version}"),
    }
  })
}

fn Model.is_fixed(self, finding: Int) -> Bool {
  products = @products(finding)
  not products.is_empty() and products.all(product => not product.fixes.is_empty())
}

fn Model.shown_head(self, finding: Int) -> Head {
  days = @reports(finding).filter_map(report => @promises.get(report))
  Head {
    id: @head(finding) + 1,
    summary: summary_of(@head(finding)),
    first_report_id: @qualifying(finding).first().map(report => report + 1),
    disclose_on: days.min().map(day => date_of(day)),
    is_fixed: @is_fixed(finding),
  }
}

fn Model.shown_links(self, finding: Int, report: Int, is_for_staff: Bool) -> List<Link> {
  links = @linked_to(finding, report).map(part => Link {
    finding_id: if is_for_staff { part + 1 } else { none },
    label: @labels.get((part, report)).map(label => "label {label}"),
    question: if @basis(part, report) is :waits_on(question) {
      "question {question}"
    } else {
      none
    },
    counts_from: if @basis(part, report) is :counts_from(number) { number } else { none },
  })

  if is_for_staff { links } else { links.sorted_by(link => link.sort_key()) }
}

// What's missing comes last.
fn Link.sort_key(self) -> (Text, Text, Int) {
  (@label else "~", @question else "~", @counts_from else 99)
}

fn Model.shown_contents(self, finding: Int) -> Contents {
  parts = @parts(finding).map(part => Part {
    id: part + 1,
    summary: summary_of(part),
    merged_into: @merged_into.get(part).map(into => into + 1),
  })

  credits = @reports(finding).map(report => Credit {
    report_id: report + 1,
    reporter_id: reporter_of(report) + 2,
    reporter_name: "reporter {reporter_of(report)}",
    linked_to: @linked_to(finding, report).map(part => part + 1),
    credit: @credit(finding, report),
    counts_at: @accepted(finding)
      .first_where(words => words.0 == report)
      .map(words => "text {words.1}"),
    links: @shown_links(finding, report, is_for_staff: true),
  })

  Contents { parts, products: @products(finding), credits }
}

fn Model.shown_report(self, report: Int, is_for_staff: Bool) -> Report {
  var findings = @heads().filter(head => @reports(head).has(report)).map(head => Standing {
    id: if is_for_staff { head + 1 } else { none },
    credit: @credit(head, report),
    is_fixed: @is_fixed(head),
    links: @shown_links(head, report, is_for_staff),
  })

  if not is_for_staff {
    findings.sort_by(
      each => (
        each.credit != "first",
        each.credit != "duplicate",
        each.is_fixed,
        each.links.map(link => link.sort_key()),
      )
    )
  }

  promised_on = @promises.get(report).map(day => date_of(day))
  description = description_of(@descriptions[report])
  supplements = List.filled_by(@supplements(report), at => Supplement {
    number: at + 1,
    text: "More on {report}",
  })

  Report { description, status: @status(report), promised_on, supplements, findings }
}

fn Model.awaiting(self, is_answered: Bool) -> List<Int> {
  reports = numbers.filter(report => {
    @status(report) == "open" and @bases.any((pair, basis) => {
      pair.1 == report and basis is :waits_on(_) and @answered.has(pair) == is_answered
    })
  })

  reports.map(report => report + 1)
}

pub fn Model.shown(self) -> Shown {
  Shown {
    listed: @heads().map(head => @shown_head(head)),
    findings: @findings.map(finding => (@shown_head(finding), @shown_contents(finding))),
    reports_for_reporters: numbers.map(report => @shown_report(report, is_for_staff: false)),
    reports_for_staff: numbers.map(report => @shown_report(report, is_for_staff: true)),
    awaiting_triager: @awaiting(is_answered: true),
    awaiting_reporter: @awaiting(is_answered: false),
  }
}

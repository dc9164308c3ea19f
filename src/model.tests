// A slow, plain version of the rules, written from SPEC.md and NOTES.md. It uses none of the
// server's code. Reports, findings and products are numbered from 0, and dates are days of a month.

pub type Index = Int where 0 <= it < 4

pub type Action =
  | complete(Index)
  | withdraw(Index)
  | reject(Index)
  | reinstate(Index)
  | promise(report: Index, day: Index)
  | link(finding: Index, report: Index)
  | unlink(finding: Index, report: Index)
  | affect(finding: Index, product: Index)
  | unaffect(finding: Index, product: Index)
  | fix(finding: Index, product: Index)
  | unfix(finding: Index, product: Index)
  | merge(finding: Index, into: Index)
  | separate(Index)

pub type Model {
  completed: List<Int> = [],  // in the order that they were
  withdrawn: Set<Int> = Set(),
  rejected: Set<Int> = Set(),
  promises: Map<Int, Int> = Map(),
  merged_into: Map<Int, Int> = Map(),

  // Each pair begins with a finding.
  links: List<(Int, Int)> = [],
  affected: List<(Int, Int)> = [],
  fixes: List<(Int, Int)> = [],
}

pub fn Model.new() -> Model { Model {} }

pub fn Model.head(self, finding: Int) -> Int {
  @head(@merged_into.get(finding) else return finding)
}

fn Model.is_within(self, part: Int, whole: Int) -> Bool {
  part == whole or (@merged_into.get(part) is some(parent) and @is_within(parent, whole))
}

fn Model.within(self, pairs: [(Int, Int)], whole: Int, other: Int) -> List<(Int, Int)> {
  pairs.filter(pair => @is_within(pair.0, whole) and pair.1 == other)
}

// Returns false if the action should be refused.
pub fn Model.apply(edit self, action: Action) -> Bool {
  match action {
    :complete(report) => {
      if @completed.has(report) or @withdrawn.has(report) or @rejected.has(report) { return false }
      @completed.push(report)
    }
    :withdraw(report) => @withdrawn.add(report)
    :reject(report) => {
      if @withdrawn.has(report) { return false }
      @rejected.add(report)
    }
    :reinstate(report) => {
      if @withdrawn.has(report) { return false }
      @rejected.retain(each => each != report)
    }
    :promise(report, day) => {
      if @promises.get(report) is some(promised) and promised < day { return false }
      @promises[report] = day
    }
    :link(finding, report) => @links.push_unique((finding, report))
    :unlink(finding, report) => {
      gone = @within(@links, finding, report)
      @links.retain(pair => not gone.has(pair))
      return not gone.is_empty()
    }
    :affect(finding, product) => @affected.push_unique((finding, product))
    :unaffect(finding, product) | :unfix(finding, product) => {
      gone = @within(@affected, finding, product)
      @fixes.retain(pair => not gone.has(pair))
      if action is :unaffect(_, _) { @affected.retain(pair => not gone.has(pair)) }
      return not gone.is_empty()
    }
    :fix(finding, product) => {
      listed = @within(@affected, finding, product)
      if listed.has((finding, product)) {
        @fixes.push((finding, product))
      } else {
        @fixes += listed
      }

      return not listed.is_empty()
    }
    :merge(finding, into) => {
      if @merged_into.has(finding) or @is_within(into, finding) { return false }
      @merged_into[finding] = into
    }
    :separate(finding) => return @merged_into.swap_remove(finding) is not none
  }

  true
}

fn Model.gathered(self, pairs: [(Int, Int)], finding: Int) -> Set<Int> {
  Set.of(pairs.filter(pair => @head(pair.0) == @head(finding)).map(pair => pair.1))
}

pub fn Model.reports(self, finding: Int) -> Set<Int> { @gathered(@links, finding) }

pub fn Model.credit(self, finding: Int, report: Int) -> Text {
  qualifying = @completed.filter(each => {
    @reports(finding).has(each) and not @withdrawn.has(each) and not @rejected.has(each)
  })

  if not qualifying.has(report) { return "not_qualified" }
  if qualifying[0] == report { "first" } else { "duplicate" }
}

pub fn Model.disclosure_day(self, finding: Int) -> Int? {
  @reports(finding).keys().filter_map(report => @promises.get(report)).min()
}

pub fn Model.is_fixed(self, finding: Int) -> Bool {
  products = @gathered(@affected, finding)
  products.size > 0 and products == @gathered(@fixes, finding)
}

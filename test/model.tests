// A plain catalog, written from the spec. It has no numbers, and follows the links for every
// answer.
import ../catalog { Problem }

pub data Model {
  categories: List<Int> = [],
  links: List<(Int, Int)> = [],
  amounts: Map<Int, Int> = Map(),
  filings: List<(Int, Int)> = [],
}

pub fn Model.add_category(edit self, name: Int, parents: [Int]) {
  if @categories.has(name) { fail Problem<Int>.duplicate_category(name) }
  @check_known(parents)
  @categories.push(name)
  for parent in parents { @links.push_unique((name, parent)) }
}

// Tries the path on a copy, a link at a time, and keeps the copy if none was refused.
pub fn Model.add_path(edit self, path: [Int]) -> List<Int> {
  var tried = copy self
  for name in path { tried.categories.push_unique(name) }
  for at in 1..path.size { _ = tried.link(path[at], path[at - 1]) }

  created = path.filter(name => not @categories.has(name))
  self = tried
  created
}

pub fn Model.remove_category(edit self, name: Int) {
  @check_known([name])
  if @under(name) != [name] or not @keys_under(name).is_empty() {
    fail Problem<Int>.not_empty(name)
  }

  @categories.retain(each => each != name)
  @links.retain(link => link.0 != name)
}

pub fn Model.rename_category(edit self, name: Int, new_name: Int) {
  @check_known([name])
  if new_name != name and @categories.has(new_name) {
    fail Problem<Int>.duplicate_category(new_name)
  }

  for edit category in @categories {
    if category == name { category = new_name }
  }

  for edit link in @links {
    if link.0 == name { link.0 = new_name }
    if link.1 == name { link.1 = new_name }
  }

  for edit filing in @filings {
    if filing.1 == name { filing.1 = new_name }
  }
}

pub fn Model.merge_category(edit self, name: Int, survivor: Int) {
  @check_known([name, survivor])
  if name == survivor { fail Problem<Int>.merged_into_itself(name) }
  if @between(name, survivor).first() is some(third) { fail Problem<Int>.lies_between(third) }

  @links.retain(link => link != (name, survivor) and link != (survivor, name))
  for parent in @parents(name) { @links.push_unique((survivor, parent)) }
  @replace(name, [survivor])
}

// The other categories that are beneath one of these two and above the other.
pub fn Model.between(self, a: Int, b: Int) -> List<Int> {
  beneath_a = @under(a).filter(third => @under(third).has(b))
  beneath_b = @under(b).filter(third => @under(third).has(a))
  (beneath_a + beneath_b).filter(third => third != a and third != b)
}

// Returns the keys of the entries that are left with no category, sorted.
pub fn Model.dissolve_category(edit self, name: Int) -> List<Int> {
  @check_known([name])
  filed = @filed_keys()
  @replace(name, @parents(name))
  filed.filter(key => @categories_of(key).is_empty())
}

// Returns the categories that were removed, and the keys that are left with none, both sorted.
pub fn Model.remove_branch(edit self, name: Int) -> (List<Int>, List<Int>) {
  @check_known([name])
  filed = @filed_keys()
  var gone: List<Int> = [name]
  while @under(name)
        .first_where(each => not gone.has(each) and @parents(each).all(parent => gone.has(parent)))
      is some(next) {
    gone.push(next)
  }

  for each in gone { @replace(each, []) }
  (gone.sorted(), filed.filter(key => @categories_of(key).is_empty()))
}

pub fn Model.link(edit self, child: Int, parent: Int) -> Bool {
  @check_known([child, parent])
  if @under(child).has(parent) { fail Problem<Int>.would_loop(child, parent) }
  if @links.has((child, parent)) { return false }
  @links.push((child, parent))
  true
}

pub fn Model.unlink(edit self, child: Int, parent: Int) -> Bool {
  @check_known([child, parent])
  @links.remove(@links.find((child, parent)) else return false)
  true
}

pub fn Model.put(edit self, key: Int, amount: Int, categories: [Int]) {
  @check_known(categories)
  _ = @remove(key)
  @amounts[key] = amount
  for category in categories { @filings.push_unique((key, category)) }
}

pub fn Model.remove(edit self, key: Int) -> Int? {
  @filings.retain(filing => filing.0 != key)
  @amounts.swap_remove(key)
}

pub fn Model.set_amount(edit self, key: Int, amount: Int) -> Int {
  @check_entry(key)
  replace(edit @amounts[key], amount)
}

pub fn Model.file(edit self, key: Int, category: Int) -> Bool {
  @check_known([category])
  @check_entry(key)
  if @filings.has((key, category)) { return false }
  @filings.push((key, category))
  true
}

pub fn Model.unfile(edit self, key: Int, category: Int) -> Bool {
  @check_known([category])
  @check_entry(key)
  @filings.remove(@filings.find((key, category)) else return false)
  true
}

pub fn Model.categories_of(self, key: Int) -> List<Int> {
  @filings.filter(filing => filing.0 == key).map(filing => filing.1)
}

// The keys of the entries in a category and its descendants, sorted.
pub fn Model.keys_under(self, name: Int) -> List<Int> {
  under = @under(name)
  @amounts.keys().filter(key => @categories_of(key).any(category => under.has(category))).sorted()
}

pub fn Model.parents(self, name: Int) -> List<Int> {
  @links.filter(link => link.0 == name).map(link => link.1)
}

pub fn Model.children(self, name: Int) -> List<Int> {
  @links.filter(link => link.1 == name).map(link => link.0)
}

// A category and its descendants, sorted.
pub fn Model.under(self, name: Int) -> List<Int> {
  var found: List<Int> = [name], at = 0
  while at < found.size {
    for child in @children(found[at]) { found.push_unique(child) }
    at += 1
  }

  found.sorted()
}

fn Model.filed_keys(self) -> List<Int> {
  @amounts.keys().filter(key => not @categories_of(key).is_empty()).sorted()
}

// Removes a category, and puts others in its place in each link to it and each filing under it.
fn Model.replace(edit self, name: Int, others: [Int]) {
  @categories.retain(each => each != name)
  @links = with_others(@links.filter(link => link.0 != name), name, others)
  @filings = with_others(@filings, name, others)
}

fn with_others(pairs: [(Int, Int)], name: Int, others: [Int]) -> List<(Int, Int)> {
  var changed = List<(Int, Int)>()
  for (lower, upper) in pairs {
    if upper != name {
      changed.push_unique((lower, upper))
    } else {
      for other in others { changed.push_unique((lower, other)) }
    }
  }

  changed
}

fn Model.check_entry(self, key: Int) {
  if not @amounts.has(key) { fail Problem<Int>.unknown_entry }
}

fn Model.check_known(self, names: [Int]) {
  for name in names {
    if not @categories.has(name) { fail Problem<Int>.unknown_category(name) }
  }
}

// Turns a project's mentions into links for reach.stet. It isn't told the entry points, so they
// can't change the links.
import glob
import ./effects
import ./outline { Export, Import, ImportedName, LineNumber, Mention, Pattern, Reference }
import ./project { Item, Meaning, Project, Resolution }
import ./reach { Link }

pub table Reason  | text: Str {
  computed_lookup | "computed lookup"
  computed_import | "computed import"
  quoted          | "name in a string"
  decorator       | "decorator"
  call_on_import  | "call on import"
  outside_base    | "outside base class"
  registered      | "base class that may register it"
  abstract        | "name that may be abstract"
  protocol        | "method that libraries call"
  module_hook     | "function that libraries call"
  listed          | "__subclasses__() may list the class"
  left_code       | "needed by left code"
}

// Why something can't be called dead, though no live code plainly mentions it.
pub data Doubt { reason: Reason, file: Size, line: LineNumber }

pub fn doubt_at(project: Project, item: Size, reason: Reason) -> Doubt {
  found = project.items[item]
  Doubt { reason, file: found.file, line: found.definition.first_line }
}

// A node that isn't a definition, but a fact that some code makes true.
pub type Fact =
  | loaded(Size)         // The module is imported.
  | passed_around(Size)  // The module is used as a value, so any `x.name` may look into it.
  | replaceable(Size)    // That's by an attribute or a lookup, which may put something else there.
  | attribute(Text)      // Some `x.name` is mentioned, and it isn't known what x is.
  // Code outside the project uses the class, and may call any of its methods. For a constant, a
  // variable or a module's `__getattr__`, that's so of each class that it may give.
  | exposed(Meaning)
  | exposed_named(Text)  // So it does each live class of that name.
  | exported(Size, Text)  // The name is in the module's `__all__`.
  | attribute_like(Pattern)  // The same as `attribute`, for each name that matches.
  | member_like(Size, Pattern)  // Each of the module's names that matches is mentioned.
  | module_like(Pattern)  // Each module whose full name matches is passed around.
  | running_module  // Each module whose code has run is passed around.
  | quoted_in_main(List<Text>)  // A string such as "__main__.Loud" names these attributes.
  | quoted_in(Size, List<Text>)  // That's so, and this module has run, so it may be `__main__`.
  | subclasses_listed  // Some `x.__subclasses__` is mentioned.
  | subclasses_of(Size)  // That's so, and this class is alive.
  | answered(Size)  // Some lookup runs that the answer at this position covers.
  | guess(Size, Doubt)  // A doubt that the node raises. Only a link to one of these isn't sure.

// A name that's imported without keeping its targets alive. It has to go when any of them does.
pub data WeakImport { file: Size, line: LineNumber, name: ImportedName, targets: List<Size> }

// A computed lookup or a computed import.
pub data Lookup {
  place: Size,  // The item that it's written in.
  line: LineNumber,
  from: Size,   // The item that runs it. For what's run on import, that may be the place's file.
  guess: Size,  // The node that leads to all that it may find.
}

// Where some code stands. It's written in the item `place`, and counts once `from` is reached.
data Site { place: Size, from: Size, file: Size, line: LineNumber }

// The first nodes are the project's items, and the facts come after them.
pub type Web {
  pub readonly item_count: Size,
  pub readonly links: List<Link> = [],
  pub readonly weak_imports: List<WeakImport> = [],  // In the order that they're written.
  pub readonly lookups: List<Lookup> = [],           // Those that have been answered are taken out.
  pub readonly facts: Map<Fact, Size> = Map(),
  pub readonly doubts: Map<Size, Doubt> = Map(),  // For the node of each guess.
}

pub fn Web.new(project: Project) -> Web {
  claim result.item_count == project.items.size

  var web = Web { item_count: project.items.size }
  for module in 0..project.modules.size { web.link_module(project, module) }
  for at, item in project.items {
    web.link_owner(project, at)
    if item.owner is not none { web.link_effects(project, at) }
    if project.may_be_class(:item(at)) { web.link_exposed(project, at) }
    if project.is_class(at) { web.link_inheritance(project, at) }

    for mention in item.definition.mentions { web.link_mention(project, at, at, mention) }
  }

  for at in 0..project.variables.size { web.link_exposed_bases(project, :variable(at)) }
  web.link_module_getattrs(project)
  web.link_patterns(project)
  web.link_exported_names(project)
  web.link_quoted_in_main(project)
  web
}

pub fn Web.node_count(self) -> Size { @item_count + @facts.size }

pub spec fn Web.is_sized_as(self, marks: [Bool]) -> Bool { marks.size == @item_count + @facts.size }

pub fn guesses_of(lookups: [Lookup]) -> Set<Size> {
  claim every node: Size {
    result.has(node) == any lookup in lookups { lookup.guess == node }
  }

  Set.of(lookups.map(lookup => lookup.guess))
}

// The links that are left if these guesses are never made.
pub fn Web.links_without(self, guesses: Set<Size>) -> List<Link> {
  @links.filter(link => link.is_sure or not guesses.has(link.to))
}

// Takes out the lookups that have these guesses, and the doubts that they raise.
pub fn Web.drop_lookups(edit self, guesses: Set<Size>) {
  @lookups.retain(lookup => not guesses.has(lookup.guess))
  @links = @links_without(guesses)
}

pub fn Web.add_links(edit self, take links: List<Link>) { @links.append(links) }

// Whether the node is a lookup by a wholly unknown name, of any attribute or of any module.
pub spec fn Web.is_blind(self, node: Int) -> Bool {
  @facts.get(:attribute_like("*")) == node or @facts.get(:module_like("*.*")) == node
}

// Adds a node for the fact if it has none yet.
pub fn Web.node(edit self, fact: Fact) -> Size {
  next = @node_count()
  @facts.get_or_insert(fact, next)
}

fn Web.link(edit self, from: Size, to: Size) { @links.push(Link.plain(from, to)) }

// Returns a node that's uncertain at best, and is reached if `from` is.
fn Web.guess(edit self, from: Size, doubt: Doubt) -> Size {
  to = @node(:guess(from, doubt))
  @doubts[to] = doubt
  @links.push(Link { ..Link.plain(from, to), is_sure: false })
  to
}

// The same, for a doubt that's raised at the site.
fn Web.guess_at(edit self, site: Site, reason: Reason) -> Size {
  @guess(site.from, Doubt { reason, file: site.file, line: site.line })
}

// The same, where it's a lookup that raises it, so that it can be answered.
fn Web.guess_at_lookup(edit self, site: Site, reason: Reason) -> Size {
  guess = @guess_at(site, reason)
  @lookups.push(Lookup { place: site.place, line: site.line, from: site.from, guess })
  guess
}

// ## Modules and definitions

fn Web.link_module(edit self, project: Project, at: Size) {
  module = project.modules[at]
  loaded = @node(:loaded(at))
  passed_around = @node(:passed_around(at))
  @link(passed_around, loaded)
  @link(@node(:replaceable(at)), passed_around)
  running = @node(:running_module)
  for file in module.files {
    top_level = project.files[file].item
    @link(loaded, top_level)
    @links.push(Link { from: running, given: top_level, to: passed_around })
  }

  if module.parent is some(parent) { @link(loaded, @node(:loaded(parent))) }

  for source in module.star_imports { @link(passed_around, @node(:passed_around(source))) }
  for name in module.names() {
    from = @node(:attribute(name))
    for meaning in project.member(at, name) {
      if @member_node(meaning) is some(to) { @links.push(Link { from, given: passed_around, to }) }
    }
  }
}

fn Web.link_owner(edit self, project: Project, at: Size) {
  item = project.items[at]
  owner = item.owner else {
    @link(at, @node(:loaded(project.files[item.file].folder)))
    return
  }

  @link(at, owner)
  for name in item.definition.names {
    if effects.is_special(name) {
      @link(owner, at)
    } else if project.is_class(owner) {
      from = @node(:attribute(name))
      @links.push(Link { from, given: owner, to: at })
      if effects.is_protocol_method(name) {
        @link(@guess(owner, doubt_at(project, at, :protocol)), at)
      }
    } else {
      site = Site { place: at, from: owner, file: item.file, line: item.definition.first_line }
      @link_module_hook(site, name, [at])
    }
  }
}

// A test runner may call what a file has under a name such as setUpModule, whether the file defines
// it or imports it.
fn Web.link_module_hook(edit self, site: Site, name: Str, targets: [Size]) {
  if not effects.is_module_hook(name) { return }

  guess = @guess_at(site, :module_hook)
  for item in targets { @link(guess, item) }
}

fn Web.link_effects(edit self, project: Project, at: Size) {
  call = effects.first_effect(project, at) else return
  reason: Reason = if call.is_decorator { :decorator } else { :call_on_import }
  guess = @link_setup(project, at, Doubt { reason, file: project.items[at].file, line: call.line })
  if call.is_decorator and project.is_class(at) { @link(guess, @node(:exposed(:item(at)))) }
}

// If a definition does something when it's run, its setup is as alive as the file's top-level code,
// and to delete it might change what the program does. Returns the guess that says so.
fn Web.link_setup(edit self, project: Project, at: Size, doubt: Doubt) -> Size {
  item = project.items[at]
  top_level = project.files[item.file].item
  for mention in item.definition.mentions {
    if mention.is_setup { @link_mention(project, at, top_level, mention) }
  }

  guess = @guess(top_level, doubt)
  @link(guess, at)
  guess
}

// ## Classes, and the code outside that uses them

// The item is a class, or a constant that may stand for one.
fn Web.link_exposed(edit self, project: Project, at: Size) {
  exposed = @node(:exposed(:item(at)))
  @link(exposed, at)
  for member in project.items[at].members {
    // A method is reached by its name, since the call may go to an override.
    name = project.items[member].definition.names[0]
    fact: Fact = if project.is_class(member) { :exposed(:item(member)) } else { :attribute(name) }
    @link(exposed, @node(fact))
  }

  @link_exposed_bases(project, :item(at))
  if project.is_class(at) {
    from = @node(:exposed_named(project.items[at].definition.names[0]))
    @links.push(Link { from, given: at, to: exposed })
  }
}

fn Web.link_exposed_bases(edit self, project: Project, meaning: Meaning) {
  exposed = @node(:exposed(meaning))
  @link_exposing(project, exposed, project.bases(meaning))
  for name in project.loose_bases(meaning) { @link(exposed, @node(:exposed_named(name))) }
}

// Outside code gets hold of each of these that may be a class.
fn Web.link_exposing(edit self, project: Project, from: Size, meanings: [Meaning]) {
  for meaning in meanings {
    if project.may_be_class(meaning) { @link(from, @node(:exposed(meaning))) }
  }
}

// Outside code that uses a module's `__getattr__` may be handed any class that it mentions.
fn Web.link_module_getattrs(edit self, project: Project) {
  var getattrs = Set<Meaning>()
  for module in 0..project.modules.size { getattrs.extend(project.member(module, "__getattr__")) }
  for getattr in getattrs {
    if getattr is not :item(_) | :variable(_) { continue }
    exposed = @node(:exposed(getattr))
    for at in project.lineage(getattr) {
      if not project.is_class(at) { @link_handed_out(project, exposed, project.items[at]) }
    }
  }
}

// The item is a `__getattr__`, or a function or a constant that one may stand for.
fn Web.link_handed_out(edit self, project: Project, from: Size, item: Item) {
  for mention in item.definition.mentions {
    found = match mention.use {
      :value(reference) | :lookup(reference, _) => project.resolve(item.file, reference)
      :imported(target) => project.resolve_import(item.file, target)
      else => continue
    }

    @link_exposing(project, from, found.passed + found.meanings)
    if found.may_be_anything() {
      for name in found.loose_names { @link(from, @node(:exposed_named(name))) }
    }
  }
}

fn Web.link_inheritance(edit self, project: Project, class: Size) {
  if effects.has_outside_base(project, class) {
    @link(@guess(class, doubt_at(project, class, :outside_base)), @node(:exposed(:item(class))))
  }

  if effects.may_be_registered(project, class) {
    _ = @link_setup(project, class, doubt_at(project, class, :registered))
  }

  for name in effects.possibly_abstract(project, class) {
    @link(@guess(class, doubt_at(project, class, :abstract)), @node(:attribute(name)))
  }

  // A class is among its base's subclasses once its file has run.
  top_level = project.files[project.items[class].file].item
  listed = @node(:subclasses_listed)
  own_list = @node(:subclasses_of(class))
  @links.push(Link { from: listed, given: class, to: own_list })
  for base in project.bases(:item(class)) {
    :item(item) = base else continue
    guess = @guess(@node(:subclasses_of(item)), doubt_at(project, class, :listed))
    @links.push(Link { from: guess, given: top_level, to: class })
  }
}

// ## Mentions

fn Web.link_mention(edit self, project: Project, place: Size, from: Size, mention: Mention) {
  site = Site { place, from, file: project.items[from].file, line: mention.line }
  match mention.use {
    :value(reference) => @link_reference(project, site, reference)
    :imported(target) => for item in @link_loading(project, site, target) { @link(from, item) }
    :top_import(name) => @link_top_import(project, site, name)
    :lookup(holder, pattern) => @link_lookup(project, site, holder, pattern)
    :computed_import(pattern) => @link_computed_import(project, site, pattern)
    :quoted(parts) => @link_dotted_string(project, site, parts)
    :quoted_own(reference) =>
      @link_quoted(project, @guess_at(site, :quoted), project.resolve(site.file, reference))
    :exported(export) => @link_export(project, site, export)
    :running_module => @link(@guess_at_lookup(site, :computed_lookup), @node(:running_module))
  }
}

fn Web.link_reference(edit self, project: Project, site: Site, reference: Reference) {
  found = project.resolve(site.file, reference)
  @link_value(site.from, found, if reference.attributes.is_empty() { :by_name } else { :as_member })

  // Only the file that renamed a lookup knew to read its arguments.
  if found.meanings.any(it => it is :lookup(home) and home != project.files[site.file].module) {
    @link_any_lookup(project, site)
  }
}

// Between them, these find whatever any lookup can.
fn Web.link_any_lookup(edit self, project: Project, site: Site) {
  @link_lookup(project, site, Reference { root: :this_module, attributes: [] }, "*")
  @link_lookup(project, site, Reference { root: :unknown, attributes: [] }, "*")
  @link_computed_import(project, site, "*")
}

fn Web.link_lookup(edit self, project: Project, site: Site, holder: Reference, pattern: Pattern) {
  found = project.resolve(site.file, holder)
  @link_names(site.from, found)
  guess = @guess_at_lookup(site, :computed_lookup)
  for meaning in found.meanings {
    match meaning {
      :module(module) => {
        @link(guess, @node(:member_like(module, pattern)))
        if holder.root != :this_module { @link_stand_in(guess, module, :attribute_like(pattern)) }
      }
      // As in getattr(logging, level). None of our code is in there.
      :outside(name) if project.is_standard(name) and not name.has('.') => {}
      :item(_) | :variable(_) | :outside(_) | :lookup(_) | :unknown =>
        @link(guess, @node(:attribute_like(pattern)))
    }
  }
}

fn Web.link_computed_import(edit self, project: Project, site: Site, pattern: Pattern) {
  folder = project.modules[project.files[site.file].folder]
  start: Text = if pattern.starts_with(".") { glob.escape(folder.full_names[0]) } else { "*." }
  @link(@guess_at_lookup(site, :computed_import), @node(:module_like(start + pattern)))
}

fn Web.link_top_import(edit self, project: Project, site: Site, name: ImportedName) {
  targets = @link_loading(project, site, name.target())
  bound = name.new_name else name.member
  @link_module_hook(site, bound, targets)
  if effects.is_special(bound) or project.may_run_submodule(site.file, name) {
    for item in targets { @link(site.from, item) }
  } else {
    @weak_imports.push(WeakImport { file: site.file, line: site.line, name, targets })
  }
}

// Links to all that an import needs but the definitions that it names, and returns those.
fn Web.link_loading(edit self, project: Project, site: Site, target: Import) -> List<Size> {
  for module in project.loaded_by(site.file, target.module) {
    @link(site.from, @node(:loaded(module)))
  }

  var named = project.resolve_import(site.file, target)
  items = named.meanings.filter_map(meaning => if meaning is :item(item) { item } else { none })
  named.meanings.retain(meaning => meaning is not :item(_))
  @link_names(site.from, named)
  items
}

fn Web.link_export(edit self, project: Project, site: Site, export: Export) {
  module = project.files[site.file].module
  match export {
    :written(name) => @link(site.from, @node(:exported(module, name)))
    :computed => {
      guess = @guess_at_lookup(site, :computed_lookup)
      for name in project.names_in(module) { @link(guess, @node(:exported(module, name))) }
    }
    :all_of(holder) => for meaning in project.resolve(site.file, holder).meanings {
      match meaning {
        // The same name may stand for something else here.
        :module(source) => for name in project.names_in(module) {
          listed = @node(:exported(source, name))
          to = @node(:exported(module, name))
          @links.push(Link { from: listed, given: site.from, to })
        }
        :outside(_) => {}
        :item(_) | :variable(_) | :lookup(_) | :unknown => @link_export(project, site, :computed)
      }
    }
  }
}

// The parts are those of a string such as "shop.cli:main".
fn Web.link_dotted_string(edit self, project: Project, site: Site, parts: [Text]) {
  meanings = project.modules_named(parts[0]).map(module => Meaning.module(module))
  if not meanings.is_empty() {
    named = project.take_attributes(Resolution { meanings }, parts[1..])
    @link_quoted(project, @guess_at(site, :quoted), named)
  }

  if parts is ["__main__", _, ..] {
    @link(@guess_at(site, :quoted), @node(:quoted_in_main(parts[1..])))
  }
}

// A library may be handed such a string, and then use what it names in any way.
fn Web.link_quoted(edit self, project: Project, from: Size, named: Resolution) {
  @link_value(from, named, :as_member)
  @link_exposing(project, from, named.meanings)
}

// ## What an expression stands for

// Links to all that has to exist for an expression to work.
fn Web.link_names(edit self, from: Size, resolution: Resolution) {
  for name in resolution.loose_names {
    @link(from, @node(if name == "__subclasses__" { :subclasses_listed } else { :attribute(name) }))
  }

  for (module, name) in resolution.module_names { @link_stand_in(from, module, :attribute(name)) }
  for meaning in resolution.passed + resolution.meanings {
    match meaning {
      :item(item) => @link(from, item)
      :module(module) => @link(from, @node(:loaded(module)))
      :variable(_) | :outside(_) | :lookup(_) | :unknown => {}
    }
  }
}

// After `app.db = Fake()`, what app takes from the module db is taken from something unknown.
fn Web.link_stand_in(edit self, from: Size, module: Size, taken: Fact) {
  given = @node(:replaceable(module))
  to = @node(taken)
  @links.push(Link { from, given, to })
}

// How code gets hold of a value. If that's as a module's attribute, other code may be setting it.
type Access = by_name | as_member

// What's then true of a module that's the value.
table module_fact(access: Access, module: Size) -> Fact {
  :by_name   | _ => :passed_around(module)
  :as_member | _ => :replaceable(module)
}

fn Web.link_value(edit self, from: Size, resolution: Resolution, access: Access) {
  @link_names(from, resolution)
  for meaning in resolution.meanings {
    if meaning is :module(module) { @link(from, @node(module_fact(access, module))) }
  }
}

// The node that's reached when code gets hold of this as some module's attribute.
fn Web.member_node(edit self, meaning: Meaning) -> Size? {
  match meaning {
    :item(item) => item
    :module(module) => @node(:replaceable(module))
    :variable(_) | :outside(_) | :lookup(_) | :unknown => none
  }
}

// ## The facts that mentions share
//
// Each is linked to what it matches after all of the mentions are in, and once, however many share
// it.

fn Web.link_patterns(edit self, project: Project) {
  attributes = @facts.filter_map((fact, node) => if fact is :attribute(name) {
    (Text(name), node)
  } else {
    none
  })

  for fact in @facts.keys() {
    from = @node(fact)
    if fact is :attribute_like(pattern) {
      for (name, to) in attributes {
        if glob.matches_wildcard(pattern, name) { @link(from, to) }
      }
    } else if fact is :member_like(module, pattern) {
      for name in project.names_in(module) {
        if glob.matches_wildcard(pattern, name) {
          @link_value(from, Resolution { meanings: project.member(module, name) }, :as_member)
        }
      }
    } else if fact is :module_like(pattern) {
      for at, module in project.modules {
        if module.full_names.any(name => glob.matches_wildcard(pattern, name)) {
          @link(from, @node(:passed_around(at)))
        }
      }
    }
  }
}

fn Web.link_exported_names(edit self, project: Project) {
  exports = @facts.filter_map((fact, node) => if fact is :exported(module, name) {
    (node, module, Text(name))
  } else {
    none
  })

  for (from, module, name) in exports {
    @link_value(from, Resolution { meanings: project.member(module, name) }, :by_name)
  }
}

// Any file that has run may be `__main__`, if it has the name that's taken from that.
fn Web.link_quoted_in_main(edit self, project: Project) {
  strings = @facts.filter_map((fact, node) => if fact is :quoted_in_main(names) {
    (node, copy names)
  } else {
    none
  })

  for (from, names) in strings {
    for file in project.files {
      if project.member(file.module, names[0]).is_empty() { continue }

      to = @node(:quoted_in(file.module, copy names))
      @links.push(Link { from, given: file.item, to })
      start = Resolution { meanings: [:module(file.module)] }
      @link_quoted(project, to, project.take_attributes(start, names))
    }
  }
}

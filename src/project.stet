// All of a folder's definitions and modules, and what a name in one of its files may stand for.
import graph
import ./outline { Definition, Import, ImportedName, ModuleName, Outline, Reference }

pub data Source {
  path: Text,  // Below the folder, as in shop/till.py.
  outline: Outline,
  problem: Text? = none,    // Why it couldn't be read.
  is_folder: Bool = false,  // It stands in for a folder that couldn't be read.
}

// Stands in for a file or a folder whose code isn't known, so that imports can still lead to it.
pub fn Source.unread(path: Str, problem: Str, is_folder: Bool = false) -> Source {
  top_level = Definition {
    kind: :file,
    title: "",
    names: [],
    owner: none,
    first_line: 1,
    line_count: 0,
    computed_fields: [],
    mentions: [],
    setup_calls: [],
    bases: [],
  }

  empty = Outline { definitions: [top_level], aliases: [], star_imports: [], assigned: [] }
  Source { path, outline: empty, problem, is_folder }
}

pub data File {
  path: Text,
  module: Size,
  folder: Size,  // The module that its relative imports start from.
  item: Size,    // Its top-level code.
  problem: Text?,
  is_folder: Bool,
}

// A definition, with its places in the project's lists.
pub data Item { file: Size, owner: Size?, definition: Definition, members: List<Size> = [] }

// A name that top-level code sets with `=`, without making a constant. It's never listed, but may
// stand for its bases.
pub data Variable { file: Size, bases: List<Reference> }

// A file or a folder that an import could name. The folders above the project count too.
pub data Module {
  parent: Size?,

  // The first is from the root of the disk, as in .home.shop.till. A link may give it another.
  full_names: List<Text> = [""],
  children: Map<Text, Size> = Map(),
  files: List<Size> = [],
  bindings: Map<Text, List<Step>> = Map(),
  star_imports: List<Size> = [],
}

// Those from star imports are left out.
pub fn Module.names(self) -> List<Text> { @bindings.keys() + @children.keys() }

pub type Meaning =
  | item(Size)
  | variable(Size)
  | module(Size)
  | outside(Text)  // Something from a library, by its full name, or a built-in.
  | lookup(Size)   // A function such as getattr, to which this module has given another name.
  | unknown

// A name's meanings are found by following imports from one module's names to another's.
pub type Step = found(Meaning) | member(Size, Text)

pub data Resolution {
  meanings: List<Meaning>,  // What the whole expression may stand for.
  passed: List<Meaning> = [],  // What its earlier parts may stand for.
  loose_names: List<Text> = [],  // The attributes that are taken from something but a module.
  module_names: List<(Size, Text)> = [],  // Those that are taken from one, each with its module.
}

// A variable counts as unknown here, since its bases needn't be all that it holds.
pub fn Resolution.may_be_anything(self) -> Bool {
  @meanings.any(it => it is :variable(_) | :unknown)
}

pub type Project {
  pub readonly files: List<File> = [],
  pub readonly items: List<Item> = [],  // Each comes after its owner.
  pub readonly variables: List<Variable> = [],
  pub readonly modules: List<Module> = [Module { parent: none }],
  modules_by_name: Map<Text, List<Size>> = Map(),
  classes_by_name: Map<Text, List<Size>> = Map(),
  standard_names: Set<Text>,
}

// `location` is the folder's absolute path. Imports use its names if the folder is a package.
// They may also use those of the path that it was `given` by, if that goes through a link.
pub fn Project.new(
  location: Str,
  given: Str,
  sources: [Source],
  standard_names: [Text],
) -> Project {
  var project = Project { standard_names: Set.of(standard_names) }
  top = project.add_modules(0, location)
  names = path_names(given)
  if not location.ends_with("/" + names.join("/")) { project.add_other_path(top, names) }
  for source in sources { project.add_file(top, source) }
  for file, source in sources { project.add_imports(file, source.outline) }
  project
}

// The names that a path ends with, after any `..`.
fn path_names(path: Str) -> List<Text> {
  var names = List<Text>()
  for name in path.split('/') {
    if name == ".." { names.clear() } else if name is not "" | "." { names.push(name) }
  }

  names
}

fn Project.add_other_path(edit self, top: Size, names: [Text]) {
  name = names.last() else return
  parent = @add_modules(0, names[..names.size - 1].join("/"))
  _ = @modules[parent].children.get_or_insert(name, top)
  @modules_by_name.get_or_insert(name, []).push_unique(top)
  @modules[top].full_names.push(".{names.join(".")}")
}

// Returns the module at `path` below `top`, and adds those on the way that are missing.
fn Project.add_modules(edit self, top: Size, path: Str) -> Size {
  var module = top
  for name in path.split('/') {
    if name.is_empty() { continue }
    if not @modules[module].children.has(name) {
      added = @modules.size
      full_names = @modules[module].full_names.map(above => "{above}.{name}")
      @modules.push(Module { parent: module, full_names })
      @modules[module].children[name] = added
      @modules_by_name.get_or_insert(name, []).push(added)
    }

    module = @modules[module].children.get(name) else panic("it was just added")
  }

  module
}

fn Project.add_file(edit self, top: Size, source: Source) {
  stem = source.path.trim_suffix(".py")
  (before, after) = stem.cut_last('/')
  folder = if after is none { top } else { @add_modules(top, before) }
  name = after else before
  module = if name == "__init__" { folder } else { @add_modules(folder, name) }
  file = @files.size
  first_item = @items.size
  @files.push(File {
    path: source.path,
    module,
    folder,
    item: first_item,
    problem: source.problem,
    is_folder: source.is_folder,
  })

  @modules[module].files.push(file)

  // An import may name a package's own file, as in `from .__init__ import VERSION`.
  if name == "__init__" {
    _ = @modules[module].children.get_or_insert(name, module)
    @modules_by_name.get_or_insert(name, []).push(module)
  }

  for definition in source.outline.definitions {
    if definition.owner == 0 {
      for bound in definition.names { @bind(module, bound, :found(:item(@items.size))) }
    }

    owner = definition.owner.map(at => first_item + at)
    if owner is some(at) {
      added = @items.size
      @items[at].members.push(added)
    }

    if definition.kind == :class {
      added = @items.size
      @classes_by_name.get_or_insert(definition.names[0], []).push(added)
    }

    @items.push(Item { file, owner, definition })
  }

  for assigned in source.outline.assigned {
    if assigned.bases is some(bases) {
      @bind(module, assigned.name, :found(:variable(@variables.size)))
      @variables.push(Variable { file, bases })
    } else {
      @bind(module, assigned.name, :found(:unknown))
    }
  }
}

fn Project.add_imports(edit self, file: Size, read: Outline) {
  module = @files[file].module
  for alias in read.aliases {
    for step in @steps_of(file, alias.target) { @bind(module, alias.name, step) }
    if alias.renames_lookup { @bind(module, alias.name, :found(:lookup(module))) }
  }

  for name in read.star_imports {
    for meaning in @find_module(file, name) {
      if meaning is :module(source) { @modules[module].star_imports.push(source) }
    }
  }
}

fn Project.bind(edit self, module: Size, name: Str, take step: Step) {
  @modules[module].bindings.get_or_insert(name, []).push(step)
}

// The search path isn't known, so an absolute import may start at any module with its first name.
// Returns the last module on each way down, and whether that's the one that was named.
fn Project.descend(self, file: Size, name: ModuleName) -> List<(Size, Bool)> {
  if name.level == 0 {
    starts = @modules_by_name.get(name.parts[0]) else return []
    return starts.map(start => @descend_from(start, name.parts[1..]))
  }

  var folder = @files[file].folder
  for _ in 1..name.level { folder = @modules[folder].parent else return [] }
  [@descend_from(folder, name.parts)]
}

fn Project.descend_from(self, start: Size, parts: [Text]) -> (Size, Bool) {
  var module = start
  for part in parts {
    module = @modules[module].children.get(part) else return (module, false)
  }

  (module, true)
}

// The modules that a name such as shop.till may stand for.
pub fn Project.modules_named(self, name: Str) -> List<Size> {
  parts = name.split('.').list().map(part => Text(part))
  starts = @modules_by_name.get(parts[0]) else return []
  starts.filter_map(start => {
    (module, is_named) = @descend_from(start, parts[1..])
    if is_named { module } else { none }
  })
}

// The modules that are run on the way to this one, even if it isn't in the project itself.
pub fn Project.loaded_by(self, file: Size, name: ModuleName) -> List<Size> {
  @descend(file, name).map(((module, _)) => module)
}

// `from shop import till` may be what runs shop/till.py, whatever else has that name. It isn't if
// shop itself says `from .till import till`.
pub fn Project.may_run_submodule(self, file: Size, name: ImportedName) -> Bool {
  @find_module(file, name.module).any(meaning => {
    :module(at) = meaning else return false
    child = @modules[at].children.get(name.member) else return false
    bound = @modules[at].bindings.get(name.member) else return true
    not bound.any(step => step is :member(source, _) and source == child)
  })
}

fn Project.find_module(self, file: Size, name: ModuleName) -> List<Meaning> {
  var found = @descend(file, name).filter_map(((module, is_named)) => {
    if is_named { Meaning.module(module) } else { none }
  })

  if name.level > 0 {
    return if found.is_empty() { [:unknown] } else { found }
  }

  if found.is_empty() or @may_be_library(name.parts[0]) {
    found.push(:outside(name.parts.join(".")))
  }

  found
}

// Whether a name such as os.path or ValueError comes with Python.
pub fn Project.is_standard(self, name: Str) -> Bool { @standard_names.has(name.cut('.').0) }

// `import celery` most likely means the library, even though shop/celery.py exists.
fn Project.may_be_library(self, name: Str) -> Bool {
  if @is_standard(name) { return true }
  namesakes = @modules_by_name.get(name) else return true
  namesakes.all(module => {
    @modules[module].parent is some(parent) and not @modules[parent].files.is_empty()
  })
}

fn Project.steps_of(self, file: Size, target: Import) -> List<Step> {
  @find_module(file, target.module).map(meaning => {
    if target.member is some(name) { attribute_of(meaning, name) } else { Step.found(meaning) }
  })
}

fn attribute_of(meaning: Meaning, name: Str) -> Step {
  match meaning {
    :module(module) => :member(module, name)
    :outside(path) => :found(:outside("{path}.{name}"))
    :item(_) | :variable(_) | :lookup(_) | :unknown => :found(:unknown)
  }
}

fn Project.steps_after(self, step: Step) -> List<Step> {
  :member(at, name) = step else return []
  module = @modules[at]
  var steps = module.star_imports.map(source => Step.member(source, name))
  if module.bindings.get(name) is some(bound) { steps.extend(bound) }
  if module.children.get(name) is some(child) { steps.push(:found(:module(child))) }
  steps
}

// Every binding of a name counts, since which one is in force isn't known until the code runs.
fn Project.follow(self, steps: [Step]) -> List<Meaning> {
  graph.reachable(steps, step => @steps_after(step)).filter_map(step => {
    if step is :found(meaning) { meaning } else { none }
  })
}

pub fn Project.member(self, module: Size, name: Str) -> List<Meaning> {
  @follow([Step.member(module, name)])
}

// All of a module's names, with those from its star imports.
pub fn Project.names_in(self, module: Size) -> List<Text> {
  sources = graph.reachable([module], at => @modules[at].star_imports).keys()
  sources.flat_map(at => @modules[at].names())
}

pub fn Project.resolve(self, file: Size, reference: Reference) -> Resolution {
  start = match reference.root {
    :global(name) => {
      found = @member(@files[file].module, name)
      Resolution { meanings: if found.is_empty() { [:outside(name)] } else { found } }
    }
    :imported(target) => @resolve_import(file, target)
    :this_module => Resolution { meanings: [:module(@files[file].module)] }
    :unknown => Resolution { meanings: [:unknown] }
  }

  @take_attributes(start, reference.attributes)
}

pub fn Project.resolve_import(self, file: Size, target: Import) -> Resolution {
  found = @follow(@steps_of(file, target))
  if found.is_empty() and target.member is some(name) {
    // The module must make it up as it runs, perhaps from another's.
    return Resolution { meanings: [:unknown], loose_names: [name] }
  }

  Resolution { meanings: found }
}

pub fn Project.take_attributes(self, take start: Resolution, names: [Text]) -> Resolution {
  var resolution = start
  for name in names {
    holders = replace(edit resolution.meanings, [])
    resolution.meanings = @follow(holders.map(holder => attribute_of(holder, name)))
    if resolution.meanings.is_empty() or holders.any(holder => holder is not :module(_)) {
      resolution.loose_names.push(name)
    }

    if resolution.meanings.is_empty() { resolution.meanings.push(:unknown) }
    for holder in holders {
      if holder is :module(module) { resolution.module_names.push((module, name)) }
    }

    resolution.passed.extend(holders)
  }

  resolution
}

pub fn Project.is_class(self, item: Size) -> Bool { @items[item].definition.kind == :class }

// A constant or a variable may be another name for a class.
pub fn Project.may_be_class(self, meaning: Meaning) -> Bool {
  match meaning {
    :item(at) => @items[at].definition.kind is :class | :constant
    :variable(_) => true
    :module(_) | :outside(_) | :lookup(_) | :unknown => false
  }
}

// What a class derives from, or what a constant or a variable may stand for.
fn Project.resolve_bases(self, meaning: Meaning) -> List<Resolution> {
  match meaning {
    :item(at) => @items[at].definition.bases.map(base => @resolve(@items[at].file, base))
    :variable(at) => @variables[at].bases.map(base => @resolve(@variables[at].file, base))
    :module(_) | :outside(_) | :lookup(_) | :unknown => []
  }
}

// The names of the bases that can only be matched by name, as in `class Till(Shop.Mixin)`.
pub fn Project.loose_bases(self, meaning: Meaning) -> List<Text> {
  @resolve_bases(meaning).filter_map(found => {
    if found.may_be_anything() { found.loose_names.last() } else { none }
  })
}

pub fn Project.bases(self, meaning: Meaning) -> List<Meaning> {
  @resolve_bases(meaning).flat_map(found => found.meanings)
}

// The definitions that something is, may stand for or may derive from.
pub fn Project.lineage(self, start: Meaning) -> List<Size> {
  found = graph.reachable([start], meaning => {
    namesakes = @loose_bases(meaning).flat_map(name => @classes_by_name.get(name) else [])
    @bases(meaning) + namesakes.map(item => Meaning.item(item))
  })

  found.filter_map(meaning => if meaning is :item(item) { item } else { none })
}

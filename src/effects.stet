// Says when a definition may matter although nothing mentions it.
import graph
import ./outline { Call }
import ./project { Meaning, Project }

// These only make a value or wrap a function, so an unused result can go. Any other call may print,
// save or register something. A name that ends with a dot stands for a whole module.
const harmless_callees: List<Text> = """
  bool bytearray bytes classmethod complex dict float frozenset int len list max min object
  property range round set sorted staticmethod str sum tuple zip
  abc.abstractmethod collections. contextlib.asynccontextmanager contextlib.contextmanager
  dataclasses. datetime. decimal.Decimal enum. fractions.Fraction functools.cache
  functools.cached_property functools.lru_cache functools.partial functools.singledispatch
  functools.total_ordering functools.wraps logging.getLogger math. os.environ.get os.getenv
  os.path. pathlib.Path re.compile struct.Struct threading.Lock threading.RLock typing.
  """.words()
  .map(word => Text(word))

fn is_harmless(callee: Meaning) -> Bool {
  :outside(name) = callee else return false

  // These two are in harmless modules, but one binds globals and the other changes a class.
  if name == "enum.global_enum" or name.ends_with(".register") { return false }
  harmless_callees.any(known => name == known or (known.ends_with(".") and name.starts_with(known)))
}

fn may_have_effect(project: Project, file: Size, call: Call) -> Bool {
  not project.resolve(file, call.callee).meanings.all(is_harmless)
}

// The first call that may do something when the definition is run, such as a decorator.
pub fn first_effect(project: Project, item: Size) -> Call? {
  found = project.items[item]
  found.definition.setup_calls.first_where(call => may_have_effect(project, found.file, call))
}

// A base is asked this for each of its subclasses, so its other calls aren't resolved.
fn has_unknown_decorator(project: Project, item: Size) -> Bool {
  found = project.items[item]
  found.definition.setup_calls.any(
    call => call.is_decorator and may_have_effect(project, found.file, call)
  )
}

// The bases of a class, with their bases and so on. One that can't be told is :unknown.
fn ancestors(project: Project, class: Size) -> Set<Meaning> {
  graph.reachable(known_bases(project, class), base => {
    if base is :item(item) { known_bases(project, item) } else { [] }
  })
}

// In `class Thread(Thread)`, the base must be some earlier Thread.
fn known_bases(project: Project, class: Size) -> List<Meaning> {
  project.bases(:item(class)).map(base => match base {
    :item(item) if item != class and project.is_class(item) => base
    :outside(_) => base
    :item(_) | :variable(_) | :module(_) | :lookup(_) | :unknown => Meaning.unknown
  })
}

// These bases call only methods with special names.
fn is_plain_base(project: Project, name: Str) -> Bool {
  is_built_in = project.is_standard(name) and not name.has('.')
  is_exception = ["Error", "Exception", "Warning"].any(ending => name.ends_with(ending))
  (is_built_in and is_exception) or name is "object" | "abc.ABC" | "typing.Generic"
}

// Whether a base that we can't see may call any of the class's methods, as one calls do_GET.
pub fn has_outside_base(project: Project, class: Size) -> Bool {
  ancestors(project, class).any(base => match base {
    :item(_) => false
    :outside(name) => not is_plain_base(project, name)
    :variable(_) | :module(_) | :lookup(_) | :unknown => true
  })
}

// The names that may be abstract in a class, though no `@abstractmethod` says so.
pub fn possibly_abstract(project: Project, class: Size) -> List<Text> {
  if not ancestors(project, class).has(:outside("abc.ABC")) { return [] }

  found = project.items[class]
  wrapped = found.members.filter(member => has_unknown_decorator(project, member))
  found.definition.computed_fields + wrapped.flat_map(at => project.items[at].definition.names)
}

fn defines(project: Project, class: Size, name: Str) -> Bool {
  found = project.items[class]
  found.definition.computed_fields.has(name)
    or found.members.any(member => project.items[member].definition.names.has(name))
}

// Whether merely defining the class may put it to use, as with a database model or a test case.
pub fn may_be_registered(project: Project, class: Size) -> Bool {
  ancestors(project, class).any(base => match base {
    // A decorator may give the base that method, or a metaclass.
    :item(item) =>
      defines(project, item, "__init_subclass__") or has_unknown_decorator(project, item)
    :outside(name) => not project.is_standard(name) or name.starts_with("unittest.")
    :variable(_) | :module(_) | :lookup(_) | :unknown => true
  })
}

// The standard library calls these on whatever it's handed, whether or not that has a base.
const protocol_methods: List<Text> = """
  buffer close closed encoding fileno flush isatty name peek read read1 readable readinto readline
  readlines seek seekable tell truncate writable write writelines
  get items keys values send throw asend athrow aclose filter format
  create_module exec_module find_module find_spec invalidate_caches load_module
  """.words()
  .map(word => Text(word))

// Libraries also give their hooks such names as _repr_html_.
pub fn is_protocol_method(name: Str) -> Bool {
  protocol_methods.has(name) or (name.size > 2 and name.starts_with("_") and name.ends_with("_"))
}

// unittest and pytest look for these in each module that they run.
const module_hooks: List<Text> = """
  setUpModule tearDownModule load_tests setup_module teardown_module setup_function teardown_function
  """.words()
  .map(word => Text(word))

pub fn is_module_hook(name: Str) -> Bool { module_hooks.has(name) }

// Python itself uses such names as __init__ and __all__.
pub fn is_special(name: Str) -> Bool {
  name.size > 4 and name.starts_with("__") and name.ends_with("__")
}

// Says when a definition may matter although nothing mentions it.
import ./outline { Call }
import ./project { Meaning, Project }

// These only make a value or wrap a function, so an unused result can go. Any other call may print,
// save or register something. A name that ends with a dot stands for a whole module.
const harmless_callees: List<Text> = """
  bool bytearray bytes classmethod complex dict float frozenset int len list max min object
  property range round set sorted staticmethod str sum tuple zip
  abc.abstractmethod collections. contextlib.asynccontextmanager contextlib.contextmanager
  dataclasses. datetime. decimal.Decimal enum. fractions.Fraction functools.cache
  functools.cached_property functools.lru_cache functools.partial functools.singledispatch
  functools.total_ordering functools.wraps logging.getLogger math. os.environ.get os.getenv
  os.path. pathlib.Path re.compile struct.Struct threading.Lock threading.RLock typing.
  """.words()
  .map(word => Text(word))

fn is_harmless(callee: Meaning) -> Bool {
  :outside(name) = callee else return false
  harmless_callees.any(known => name == known or (known.ends_with(".") and name.starts_with(known)))
}

// The first call that may do something when the definition is run, such as a decorator.
pub fn first_effect(project: Project, item: Size) -> Call? {
  found = project.items[item]
  found.definition.setup_calls.first_where(call => {
    not project.resolve(found.file, call.callee).meanings.all(is_harmless)
  })
}

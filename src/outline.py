"""The Python side of outline.stet: parses one file, and says what it defines and mentions."""
import ast
import builtins
import importlib.util
import re
import symtable
import sys
import warnings
from collections import defaultdict, namedtuple

from stet import (
    Alias, Assigned, BadSource, Call, Definition, Export, Import, ImportedName, Kind, Mention, ModuleName, Outline,
    Reference, Root, Use,
)

FUNCTIONS = (ast.FunctionDef, ast.AsyncFunctionDef)
IMPORTS = (ast.Import, ast.ImportFrom)
UNKNOWN = Reference(Root.unknown, [])
THIS_MODULE = Reference(Root.this_module, [])
THIS_PACKAGE = Reference(Root.imported(Import(ModuleName(1, []), None)), [])
ABC = Reference(Root.imported(Import(ModuleName(0, ["abc"]), "ABC")), [])
MAIN = ModuleName(0, ["__main__"])

# The standard generic classes whose names don't begin with a capital.
GENERICS = {"defaultdict", "deque", "dict", "frozenset", "list", "set", "tuple", "type"}

# `model.eval()` is some other function.
ONLY_AS_BUILT_INS = {"dir", "eval", "exec", "globals", "locals", "vars"}

# These are some other function too, unless the file imports their module.
HOMES = {"locate": "pydoc", "resolve_name": "pkgutil"}

# A function or a frame may keep its module's names in one of these.
MODULE_DICTS = {"__globals__", "f_globals", "f_locals"}
NAME_DICTS = {"__dict__", *MODULE_DICTS}

# The parser warns of such things as odd escapes, which are no business of ours.
warnings.simplefilter("ignore")


def outline(source):
    try:
        text = importlib.util.decode_source(source)
        tree = ast.parse(text)
        table = symtable.symtable(text, "source", "exec")
    except SyntaxError as error:
        raise BadSource(f"line {error.lineno}: {error.msg}" if error.lineno else error.msg)
    except (ValueError, LookupError) as error:
        raise BadSource(str(error))
    except (RecursionError, MemoryError):
        raise BadSource("it's nested too deeply for Python's parser")

    # str.splitlines would also split at a form feed, which Python's parser doesn't.
    lines = text.encode().splitlines()
    definitions = find_definitions(tree, lines)
    reader = Reader(tree, table, definitions)
    reader.read()
    finished = [draft.finish() for draft in definitions.values()]
    assigned = [Assigned(name, reader.assigned[name]) for name in sorted(reader.assigned)]
    return Outline(finished, reader.aliases, reader.star_imports, assigned)


def standard_names():
    return sorted({*dir(builtins), *sys.stdlib_module_names})


class Draft:
    """A Definition whose code is still being read."""

    def __init__(self, kind, title, names, owner, first_line, line_count, computed_fields):
        self.kind, self.title, self.names, self.owner = kind, title, names, owner
        self.first_line, self.line_count, self.computed_fields = first_line, line_count, computed_fields
        self.mentions, self.setup_calls, self.bases = [], [], []
        self.joined_mentions = None  # Few have any, and an empty list for each slows the garbage collector.

    def add_joined(self, mention):
        """Adds a mention by a string that's put together."""
        self.joined_mentions = self.joined_mentions or []
        self.joined_mentions.append(mention)

    def finish(self):
        # In this order, a lookup that's given such a string is still the reason for its doubt.
        mentions = self.joined_mentions + self.mentions if self.joined_mentions else self.mentions
        return Definition(
            self.kind, self.title, self.names, self.owner, self.first_line, self.line_count, self.computed_fields,
            mentions, self.setup_calls, self.bases,
        )


def find_definitions(tree, lines):
    """Returns a Draft for each node that makes a definition, in the order of the file."""
    definitions = {tree: Draft(Kind.file, "", [], None, 1, len(lines), [])}

    def add_members(parent, owner, prefix):
        is_file = parent is tree
        for node, is_plain in statements(parent.body):
            if isinstance(node, FUNCTIONS):
                kind, names = Kind.function if is_file else Kind.method, [node.name]
            elif isinstance(node, ast.ClassDef):
                kind, names = Kind.class_, [node.name]
            elif is_file and is_plain and (names := assigned_names(node)) and has_own_lines(node, lines):
                kind = Kind.constant
            else:
                continue

            position, first = len(definitions), first_line(node, lines)
            keys = [mangled(name, None if is_file else parent.name) for name in names]
            title = prefix + ", ".join(names)
            count, fields = node.end_lineno - first + 1, computed_fields(node) if kind == Kind.class_ else []
            definitions[node] = Draft(kind, title, keys, owner, first, count, fields)
            if kind == Kind.class_:
                add_members(node, position, title + ".")

    add_members(tree, 0, "")
    return definitions


def statements(body):
    """Yields the statements of one scope in order, each with whether only `if`s surround it.

    An assignment in a loop is no constant, and one in a `try` may be there to see if it raises.
    """
    stack = [(node, True) for node in reversed(body)]
    while stack:
        node, is_plain = stack.pop()
        yield node, is_plain
        if not isinstance(node, (*FUNCTIONS, ast.ClassDef)):
            for child in reversed(list(ast.iter_child_nodes(node))):
                if isinstance(child, (ast.stmt, ast.ExceptHandler, ast.match_case)):
                    stack.append((child, is_plain and isinstance(node, ast.If)))


def targets_of(node):
    if isinstance(node, (ast.AnnAssign, ast.AugAssign)):
        return [node.target]
    return node.targets if isinstance(node, ast.Assign) else []


def assigned_names(node):
    """Returns the names that a statement assigns to, or [] unless that's all that it changes."""
    if not isinstance(node, (ast.Assign, ast.AnnAssign)) or not node.value:
        return []

    parts = [part for target in targets_of(node) for part in ast.walk(target)]
    if any(isinstance(part, (ast.Attribute, ast.Subscript)) for part in parts):
        return []
    if any(isinstance(part, ast.NamedExpr) for part in ast.walk(node)):
        return []
    return [part.id for part in parts if isinstance(part, ast.Name)]


def computed_fields(node):
    assignments = [one for one, _ in statements(node.body) if assigned_names(one)]
    computed = [one for one in assignments if not isinstance(one.value, ast.Constant)]
    return [mangled(name, node.name) for one in computed for name in assigned_names(one)]


def has_own_lines(node, lines):
    before = lines[node.lineno - 1][: node.col_offset].strip()
    after = lines[node.end_lineno - 1][node.end_col_offset :].lstrip(b"; \t\f")
    is_continued = node.lineno > 1 and lines[node.lineno - 2].endswith(b"\\")
    return not before and not is_continued and after[:1] in (b"", b"#")


def first_line(node, lines):
    if not getattr(node, "decorator_list", None):
        return node.lineno

    # A decorator in parentheses may begin below its @.
    line = node.decorator_list[0].lineno
    while not lines[line - 1].lstrip().startswith(b"@"):
        line -= 1
    return line


def mangled(name, class_name):
    """Inside class Shop, Python reads __key as _Shop__key."""
    stem = (class_name or "").lstrip("_")
    is_private = name.startswith("__") and not name.endswith("__")
    return f"_{stem}{name}" if stem and is_private else name


def imports_of(node, class_name=None):
    """Yields, for each item of an import: the name that it binds, to what, and what it loads."""

    def parts_of(module):
        return module.split(".") if "." in module else [mangled(module, class_name)]

    for item in node.names:
        if isinstance(node, ast.Import):
            parts = parts_of(item.name)
            loaded = Import(ModuleName(0, parts), None)
            if item.asname:
                yield item.asname, loaded, loaded
            else:
                yield parts[0], Import(ModuleName(0, parts[:1]), None), loaded
        else:
            module = ModuleName(node.level, parts_of(node.module) if node.module else [])
            loaded = Import(module, None if item.name == "*" else mangled(item.name, class_name))
            yield item.asname or item.name, loaded, loaded


def written_names(node):
    return [part.value for part in ast.walk(node) if is_string(part) and part.value.isidentifier()]


def is_string(node):
    return isinstance(node, ast.Constant) and isinstance(node.value, str)


def last_name(node):
    """Returns "b" for `b` or `a.b`, and "" for any other expression."""
    return node.id if isinstance(node, ast.Name) else node.attr if isinstance(node, ast.Attribute) else ""


def may_change_others(node):
    """Whether the node may change something other than the names of the definition that it's in."""
    if isinstance(node, (ast.Attribute, ast.Subscript)):
        return not isinstance(node.ctx, ast.Load)
    return isinstance(node, (ast.AugAssign, ast.Global, ast.NamedExpr, *IMPORTS))


def possible_classes(expression):
    """Yields each `a` or `a.b` whose value an expression may give, hold or derive a class from."""
    stack = [expression]
    while stack:
        node = stack.pop()
        if isinstance(node, (ast.Name, ast.Attribute)):
            yield node
        elif isinstance(node, ast.Call):
            stack += [*node.args, *node.keywords]
        elif isinstance(node, (ast.Subscript, ast.Starred, ast.keyword)):
            stack.append(node.value)
        elif isinstance(node, ast.IfExp):
            stack += node.body, node.orelse
        elif isinstance(node, (ast.BoolOp, ast.Dict)):
            stack += node.values
        elif isinstance(node, (ast.List, ast.Tuple, ast.Set)):
            stack += node.elts


def parts_of_call(function_names, call):
    """Yields the pieces of a call's arguments, each with whether a string there is a type."""
    has_fields = function_names & {"NamedTuple", "TypedDict", "make_dataclass"}
    has_types = has_fields or function_names & {"NewType", "TypeAliasType", "assert_type"}
    for position, given in enumerate([*call.args, *(one.value for one in call.keywords)]):
        if not has_types or position == 0 and call.args:
            yield given, bool(function_names & {"cast", "ForwardRef", "TypeVar"})
        elif has_fields and isinstance(given, ast.Dict):
            yield from ((key, False) for key in given.keys)
            yield from ((value, True) for value in given.values)
        elif has_fields and isinstance(given, (ast.List, ast.Tuple)):
            for field in given.elts:  # It's a name, or a name and then a type.
                parts = field.elts if isinstance(field, (ast.List, ast.Tuple)) else [field]
                yield from ((part, at == 1) for at, part in enumerate(parts))
        else:
            yield given, True


def symbols_of(table):
    # `get_symbols` searches all of the table's inner scopes for each name, which is quadratic.
    return [symtable.Symbol(name, flags) for name, flags in table._table.symbols.items()]


def inner_tables(table):
    """Returns the symbol tables of all the scopes inside this one."""
    tables = list(table.get_children())
    for inner in tables:
        tables.extend(inner.get_children())
    return tables


def imported_names(tree):
    """Returns the real names of all that a file imports under each name, and the modules that it imports."""
    real_names, modules = defaultdict(set), set()
    for node in ast.walk(tree):
        if isinstance(node, IMPORTS):
            for item in node.names:
                real_names[item.asname or item.name].add(item.name)
                modules.add(getattr(node, "module", item.name))
    return real_names, modules


def takes_instance(method):
    """Whether a method's first parameter is `self`, and Python passes an instance for it."""
    first = [*method.args.posonlyargs, *method.args.args][:1]
    marks = {method.name, *map(last_name, method.decorator_list)}
    others = {"classmethod", "staticmethod", "__new__", "__init_subclass__", "__class_getitem__"}
    return [one.arg for one in first] == ["self"] and not marks & others


class Scope:
    """The names that a function, a class, a lambda or a comprehension binds. A file's has no parent."""

    def __init__(self, parent, variables=()):
        self.parent = parent
        self.class_name = parent and parent.class_name
        self.is_class = False
        self.is_method = False  # Its first parameter is `self`, and that's an instance.
        self.globals = set()
        self.locals = {mangled(name, self.class_name): [UNKNOWN] for name in variables}

    @staticmethod
    def of_definition(parent, node, table, nonlocals):
        scope = Scope(parent)
        if isinstance(node, ast.ClassDef):
            scope.is_class, scope.class_name = True, node.name
        else:
            scope.is_method = parent.is_class and takes_instance(node)
        for symbol in symbols_of(table):
            if symbol.is_declared_global():
                scope.globals.add(symbol.get_name())
            elif symbol.is_local():
                is_assigned = symbol.is_assigned() or symbol.is_parameter() or symbol.get_name() in nonlocals
                is_only_imported = symbol.is_imported() and not is_assigned
                scope.locals[symbol.get_name()] = [] if is_only_imported else [UNKNOWN]
        for statement, _ in statements(node.body):
            if isinstance(statement, IMPORTS):
                for name, target, _ in imports_of(statement, scope.class_name):
                    if (bound := scope.locals.get(mangled(name, scope.class_name))) is not None:
                        bound.append(Reference(Root.imported(target), []))
        return scope

    def look_up(self, name):
        """Returns each Reference that a name may stand for here."""
        name = mangled(name, self.class_name)
        as_global = Reference(Root.global_(name), [])
        if self.is_class and name in self.locals:
            # A class's body falls back on the globals until it has bound the name.
            return [Reference(Root.unknown, [name]), as_global]

        home = self.home_of(name)
        return home.locals[name] if home else [as_global]

    def home_of(self, name):
        """Returns the scope that binds a name that's used here, or None if it's a global."""
        scope = self
        while scope:
            if scope is self or not scope.is_class:
                if name in scope.globals:
                    return None
                if name in scope.locals:
                    return scope
            scope = scope.parent

    def is_instance(self, node):
        home = isinstance(node, ast.Name) and node.id == "self" and self.home_of("self")
        return bool(home) and home.is_method

    def local_values(self):
        """Returns each Reference that any name of this scope, or of one around it, may stand for."""
        outer = self.parent.local_values() if self.parent else []
        return outer + [one for bound in self.locals.values() for one in bound]


def is_sum(node):
    return isinstance(node, ast.BinOp) and isinstance(node.op, ast.Add)


def terms_of(expression, max_depth=sys.maxsize):
    """Yields `a`, `b` and `c` for `a + b + c`. Below `max_depth` sums, None stands for all but a string."""
    stack = [(expression, 0)]
    while stack:
        node, depth = stack.pop()
        if depth > max_depth:
            yield node if is_string(node) else None
        elif is_sum(node):
            stack += (node.right, depth + 1), (node.left, depth + 1)
        else:
            yield node


def pattern_of(expression):
    """Returns what's known of the string that an expression makes, with * for each unknown part."""
    terms = terms_of(expression, max_depth=20)  # To know less of a very long sum is safe.
    return re.sub(r"[^\w.]+", "*", "".join(map(known_text, terms)))


def known_text(term):
    if is_string(term):
        return term.value
    if isinstance(term, ast.JoinedStr):
        return "".join(map(known_text, term.values))
    if isinstance(term, ast.BinOp) and isinstance(term.op, ast.Mod) and is_string(term.left):
        return re.sub(r"%(\(.*?\))?[^a-zA-Z%]*[hlL]?.", "*", term.left.value)
    if is_method_call(term, "format") and is_string(term.func.value):
        return re.sub(r"\{.*\}", "*", term.func.value.value)
    return "*"


def parse_type(string):
    """Returns the code in a quoted type, or None if it's only a string after all."""
    try:
        # In brackets, a type may take several lines, or begin with a star.
        code = ast.parse(f"[{string.value}\n]", mode="eval").body
    except (SyntaxError, ValueError, RecursionError, MemoryError):
        return None
    return ast.increment_lineno(code, string.lineno - 1)


def format_fields(text):
    """Yields the attributes that each field of a format takes, as "{0.items[0].name}" takes two."""
    for field in re.findall(r"\{\w*((?:\.\w+|\[[^][{]*\])+)", text):
        if names := re.sub(r"\[.*?\]", "", field).split(".")[1:]:
            yield names


def quoted_names(text):
    """Returns the parts of each name that a string may give a library, as "shop.cli:main" does."""
    if found := re.fullmatch(r"(\w+(?:[.:]\w+)+)|ext://(\w+(?:\.\w+)*)", text):
        return [re.split("[.:]", found[1] or found[2])]

    # In setup.py it's "shop = shop.cli:main [extra]", or lines of those under headings in brackets.
    names = []
    for line in map(str.strip, text.splitlines() if "=" in text else []):
        if found := re.fullmatch(r"[^=]*=\s*(\w+(?:\s*[.:]\s*\w+)+)\s*(\[.*\])?", line):
            names.append(re.findall(r"\w+", found[1]))
        elif line and not line.startswith(("[", "#")):
            return []
    return names


def string_constants(tree):
    """Returns the written-out strings that a file's top-level code assigns to each name."""
    strings = defaultdict(set)
    pairs = [(target, node.value) for node, _ in statements(tree.body) for target in targets_of(node)]
    for target, value in pairs:
        if isinstance(target, ast.Name) and is_string(value):
            strings[target.id].add(value.value)
        elif isinstance(target, (ast.List, ast.Tuple)) and isinstance(value, (ast.List, ast.Tuple)):
            pairs.extend(zip(target.elts, value.elts))
    return strings


def pieces_of(term):
    """Returns the strings and the expressions that an f-string joins. Anything else is one piece."""
    if not isinstance(term, ast.JoinedStr):
        return [term]
    return [piece.value if isinstance(piece, ast.FormattedValue) else piece for piece in term.values]


def own_module(node):
    """Returns the module that `__name__` or `__package__` names, or None for any other expression."""
    return {"__name__": THIS_MODULE, "__package__": THIS_PACKAGE}.get(node.id) if isinstance(node, ast.Name) else None


def first_piece(expression):
    """Returns `a` for `a + "." + b` or f"{a}.{b}"."""
    pieces = pieces_of(next(terms_of(expression)))
    return pieces[0] if pieces else None


def is_method_call(node, name):
    return isinstance(node, ast.Call) and isinstance(node.func, ast.Attribute) and node.func.attr == name


def argument(arguments, position):
    """Returns a positional argument, or None if there's no telling which it is."""
    known = arguments[: position + 1]
    is_known = len(known) > position and not any(isinstance(one, ast.Starred) for one in known)
    return known[position] if is_known else None


def names_stored_in(target, statement):
    """Returns what's assigned to a target. If there's no telling, the whole statement stands for it."""
    return (statement.value or ast.List([])) if target in targets_of(statement) else statement


def names_given_to(method, statement):
    """The same, for a method of a list or a set."""
    calls = [part for part in ast.walk(statement) if isinstance(part, ast.Call) and part.func is method]
    if method.attr in ("append", "extend", "insert", "__iadd__", "add", "update"):
        return ast.List(calls[0].args[-1:]) if calls else statement
    return ast.List([one for call in calls for one in call.args if is_string(one)])


def unwritten_parts(names):
    """Yields the parts of a name, or a list of names, that aren't written-out strings."""
    stack = [] if is_string(names) else [names]
    while stack:
        node = stack.pop()
        if is_sum(node):
            stack += terms_of(node)
        elif isinstance(node, (ast.List, ast.Tuple, ast.Set)):
            stack += [item for item in node.elts if not is_string(item)]
        elif isinstance(node, ast.Starred):
            stack.append(node.value)
        else:
            yield node  # That may be a piece of a name, as in "on_" + "exit".


def imported_exporters(targets):
    """Returns the modules that imports take `__all__` from, or [] if any takes something else."""
    if any(target.member != "__all__" for target in targets):
        return []
    return [Reference(Root.imported(Import(target.module, None)), []) for target in targets]


# Where a node stands. In a type, a string such as "Shop" is read as code. Setup is what runs on
# import.
Place = namedtuple("Place", "definition scope statement is_type is_setup", defaults=[None, False, True])

# A dict of names. However the node spells it, as `vars(a)` does, it's read as `holder.attribute`.
# There's no holder for the file's own, as in `globals()`.
Namespace = namedtuple("Namespace", "node holder attribute")


class Reader:
    """Reads a file's code, and adds each mention to the innermost definition around it.

    Each kind of node has at most one `visit_` method. That queues the children that are left to read,
    since a long sum or a chain of `elif`s is deeper than Python can recurse.
    """

    def __init__(self, tree, table, definitions):
        # What's known of the whole file before it's read.
        self.definitions, self.file_table = definitions, table
        self.imported_as, self.imported_modules = imported_names(tree)
        self.top_imports = {one.get_name() for one in symbols_of(table) if one.is_imported()}
        self.top_statements = {node for node, is_plain in statements(tree.body) if is_plain}
        self.strings = string_constants(tree)

        # No two definitions begin on one line. Lambdas can, so their scopes are worked out here, as
        # are those of comprehensions, which alone have a ".0".
        tables = inner_tables(table)
        self.tables = {(one.get_name(), one.get_lineno()): one for one in tables if ".0" not in one.get_identifiers()}
        symbols = [one for inner in tables for one in symbols_of(inner)]
        self.nonlocals = {one.get_name() for one in symbols if one.is_nonlocal()}

        # What's found as it's read.
        self.aliases, self.star_imports = [], []
        self.followed_tables = set()  # Each `sys.modules` where it's known what's taken from it.

        # The bases of each Assigned name, or None. A function may bind a global in any way, as by a `def`.
        self.assigned = {one.get_name(): None for one in symbols if one.is_declared_global() and one.is_assigned()}

        self.pending = []
        self.queue(tree.body, Place(definitions[tree], Scope(None)))

    def read(self):
        while self.pending:
            node, place = self.pending.pop()
            if isinstance(node, ast.stmt):
                place = place._replace(statement=node)
            if node in self.definitions:
                place = place._replace(definition=self.definitions[node])
                for decorator in getattr(node, "decorator_list", []):
                    self.note_decorator(decorator, place)
            if isinstance(node, ast.Call) and place.is_setup:
                self.note_call(node.func, place, is_decorator=False)
            if place.is_setup and may_change_others(node):  # It counts as a call, such as __setitem__.
                place.definition.setup_calls.append(Call(UNKNOWN, node.lineno, False))
            getattr(self, "visit_" + type(node).__name__, self.visit_children)(node, place)

    def queue(self, nodes, place):
        for node in reversed(list(nodes)):
            if node:
                self.pending.append((node, place))

    def visit_children(self, node, place):
        self.queue(ast.iter_child_nodes(node), place)

    def mention(self, use, node, place):
        place.definition.mentions.append(Mention(use, node.lineno, place.is_setup))

    def mention_values(self, references, node, place):
        for reference in references:
            if reference != UNKNOWN:
                self.mention(Use.value_(reference), node, place)

    def references(self, node, place):
        """Returns what an expression such as `a.b.c` may refer to, and the node that it starts with."""
        attributes = []
        while isinstance(node, ast.Attribute):
            attributes.append(mangled(node.attr, place.scope.class_name))
            node = node.value
        roots = place.scope.look_up(node.id) if isinstance(node, ast.Name) else [UNKNOWN]
        return [Reference(root, first + attributes[::-1]) for root, first in roots], node

    def read_value(self, node, place):
        """Returns what an expression may refer to, and queues whatever else is in it."""
        holder = node
        self.read_module_table(holder, place)
        while isinstance(holder, ast.Attribute):
            holder = holder.value
            self.read_module_table(holder, place)
            if last_name(holder) in NAME_DICTS:  # In `a.__dict__.items`, it's read as an expression of its own.
                self.queue([holder], place)

        references, start = self.references(node, place)
        if not isinstance(start, ast.Name):
            self.queue([start], place)
        return references

    def real_names(self, node):
        """Returns each name that `b` or `a.b` may have where it's defined, going by any of the file's imports."""
        name = last_name(node)
        if not isinstance(node, ast.Name):
            return {name}
        return self.imported_as[name] | ({name} - self.top_imports)

    # ## Names and other expressions

    def visit_Name(self, node, place):
        if isinstance(node.ctx, ast.Store):
            self.read_stored_name(node, place)
            return

        self.mention_values(place.scope.look_up(node.id), node, place)
        self.read_module_table(node, place)
        if isinstance(node.ctx, ast.Load) and (handle := self.handler(node, place)):
            handle([], node, place)

    def read_stored_name(self, node, place):
        name = mangled(node.id, place.scope.class_name)
        if not place.scope.parent or name in place.scope.globals:
            self.assigned.setdefault(name, None)
            self.mention_values(place.scope.look_up(node.id), node, place)
        self.read_module_table(node, place)
        if node.id == "__match_args__":  # `case Point(a, b)` takes the attributes that these name.
            self.look_up_each([UNKNOWN], names_stored_in(node, place.statement), node, place)
        self.read_stored_exports(node, place)

    def visit_Attribute(self, node, place):
        if namespace := self.namespace_of(node, place):
            self.read_namespace(namespace, None, place)
        else:
            self.mention_values(self.read_value(node, place), node, place)
            if handle := self.handler(node, place):
                handle([], node, place)

        if isinstance(node.ctx, ast.Store):
            self.read_stored_exports(node, place)
        elif exporters := self.exporters(node.value, place):
            self.export(exporters, names_given_to(node, place.statement), place)

    def visit_Subscript(self, node, place):
        if self.is_module_table(node.value):
            self.followed_tables.add(node.value)
            if isinstance(node.ctx, ast.Load):
                self.call_import_module([node.slice], node, place)

        if namespace := self.namespace_of(node.value, place):
            self.read_namespace(namespace, node.slice, place)
            self.queue([node.slice], place)
        else:
            name = last_name(node.value)
            is_generic = name in GENERICS or name[:1].isupper() and not name.isupper()
            self.queue([node.value], place)
            self.queue([node.slice], place._replace(is_type=name != "Literal" and (place.is_type or is_generic)))

        if isinstance(node.ctx, ast.Store):
            self.read_stored_exports(node, place)

    def visit_Call(self, node, place):
        method = node.func.attr if isinstance(node.func, ast.Attribute) else ""
        if method in ("get", "items", "values") and self.is_module_table(node.func.value):
            self.followed_tables.add(node.func.value)
            self.call_import_module(node.args[:1], node, place)

        if method == "get" and node.args and (namespace := self.namespace_of(node.func.value, place)):
            self.read_namespace(namespace, node.args[0], place)
            self.queue([*node.args, *node.keywords], place)
        elif namespace := self.namespace_of(node, place):
            self.read_namespace(namespace, None, place)
        elif handle := self.handler(node.func, place):
            self.mention_values(self.read_value(node.func, place), node, place)
            done = handle(node.args, node, place) or []
            self.queue([one for one in [*node.args, *node.keywords] if one not in done], place)
        else:
            self.read_plain_call(node, place)

    def read_plain_call(self, node, place):
        names = self.real_names(node.func)
        if "new_class" in names or "type" in names and len(node.args) == 3:
            for bases in node.args[1:2] + [one.value for one in node.keywords if one.arg == "bases"]:
                self.mix_bases(bases.elts if isinstance(bases, ast.Tuple) else [ast.Starred(bases)], node, place)

        parts = [(node.func, False), *parts_of_call(names, node)]
        for part, is_type in reversed(parts):
            self.queue([part], place._replace(is_type=is_type))

    def visit_Compare(self, node, place):
        # `name in sys.modules` takes nothing from it.
        self.followed_tables.update(filter(self.is_module_table, node.comparators))
        self.visit_children(node, place)

    def visit_Lambda(self, node, place):
        given = node.args
        parameters = [*given.posonlyargs, *given.args, given.vararg, *given.kwonlyargs, given.kwarg]
        scope = Scope(place.scope, [one.arg for one in parameters if one])
        self.queue([node.body], place._replace(scope=scope, is_setup=False))
        self.queue([given], place)

    def visit_ListComp(self, node, place):
        parts = [part for loop in node.generators for part in ast.walk(loop.target)]
        names = [part.id for part in parts if isinstance(part, ast.Name) and isinstance(part.ctx, ast.Store)]
        first = node.generators[0]
        rest = [child for child in ast.iter_child_nodes(node) if child is not first]
        self.queue([first.target, *first.ifs, *rest], place._replace(scope=Scope(place.scope, names)))
        self.queue([first.iter], place)

    visit_SetComp = visit_DictComp = visit_GeneratorExp = visit_ListComp

    # ## Strings

    def visit_Constant(self, node, place):
        if not is_string(node):
            return

        if place.is_type:
            self.queue([parse_type(node)], place)
        for names in format_fields(node.value):
            self.mention_values([Reference(Root.unknown, names)], node, place)
        if script := re.search(r"([\w-]+)(/__init__)?\.py\Z", node.value[-256:]):
            self.import_like(script[1], node, place)
        else:
            for parts in quoted_names(node.value):
                self.mention(Use.quoted(parts), node, place)

    def visit_JoinedStr(self, node, place):
        self.read_joined([node], node, place)
        self.visit_children(node, place)

    def visit_BinOp(self, node, place):
        if is_sum(node):
            terms = list(terms_of(node))
            self.read_joined(terms, node, place)
            self.queue(terms, place)
        else:
            self.visit_children(node, place)

    def read_joined(self, terms, node, place):
        """Works out a string that's written out but for one name, which is a constant or a module's own."""
        pieces = [piece for term in terms for piece in pieces_of(term)]
        unwritten = [piece for piece in pieces if not is_string(piece)]
        if len(unwritten) != 1 or not isinstance(name := unwritten[0], ast.Name):
            return

        own = own_module(name)
        if not own and Reference(Root.global_(name.id), []) not in place.scope.look_up(name.id):
            return

        for value in [name.id] if own else sorted(self.strings[name.id]):
            for parts in quoted_names("".join(value if piece is name else piece.value for piece in pieces)):
                is_own = own and parts[0] == name.id
                use = Use.quoted_own(Reference(own.root, parts[1:])) if is_own else Use.quoted(parts)
                place.definition.add_joined(Mention(use, node.lineno, place.is_setup))

    # ## Assignments, patterns and imports

    def visit_Assign(self, node, place):
        if node in self.definitions:
            place.definition.bases.extend(self.bases_in(node.value, place))
        else:
            self.queue(targets_of(node), place)
            if not place.scope.parent and (names := assigned_names(node)):
                bases = self.bases_in(node.value, place)
                for name in names:
                    self.assigned[name] = self.assigned.get(name) or []
                    self.assigned[name] += bases

        annotation = getattr(node, "annotation", None)
        as_type = place._replace(is_type=True)
        self.queue([node.value], as_type if annotation and self.is_alias_mark(annotation) else place)
        self.queue([annotation], as_type)
        if node in self.definitions:  # A constant's own names aren't visited.
            for target in targets_of(node):
                for part in ast.walk(target):
                    self.read_stored_exports(part, place)

    visit_AnnAssign = visit_Assign

    def is_alias_mark(self, annotation):
        name = annotation.value.split(".")[-1].strip() if is_string(annotation) else last_name(annotation)
        return "TypeAlias" in (name, *self.imported_as[name])

    def visit_TypeAlias(self, node, place):  # `type A = B`, since Python 3.12.
        self.visit_children(node, place._replace(is_type=True))

    def visit_AugAssign(self, node, place):
        if isinstance(node.target, ast.Name):
            self.mention_values(place.scope.look_up(node.target.id), node, place)
        self.visit_children(node, place)

    def visit_MatchAs(self, node, place):
        name = node.rest if isinstance(node, ast.MatchMapping) else node.name
        if name and not place.scope.parent:
            self.assigned.setdefault(name, None)
        self.visit_children(node, place)

    visit_MatchStar = visit_MatchMapping = visit_ExceptHandler = visit_MatchAs

    def visit_MatchClass(self, node, place):
        self.mention_values([Reference(Root.unknown, [name]) for name in node.kwd_attrs], node, place)
        self.visit_children(node, place)

    def visit_Import(self, node, place):
        imports = list(imports_of(node, place.scope.class_name))
        for item, (name, target, loaded) in zip(node.names, imports):
            if target.member and node in self.top_statements:
                self.mention(Use.top_import(ImportedName(target.module, item.name, item.asname)), item, place)
            else:
                self.mention(Use.imported(loaded), node, place)
            self.bind_import(mangled(name, place.scope.class_name), target, node, place)

        for _, _, loaded in imports:
            if loaded.module == MAIN:
                self.mention(Use.running_module, node, place)
                if isinstance(node, ast.ImportFrom):
                    self.look_up([UNKNOWN], loaded.member or "*", node, place)

    def visit_ImportFrom(self, node, place):
        self.visit_Import(node, place)
        for name, target, _ in imports_of(node):
            if name == "__all__" and self.is_global(name, place):
                self.export_lists(imported_exporters([target]), place)

    def bind_import(self, name, target, node, place):
        scope = place.scope
        if name == "*":
            self.star_imports.append(target.module)
        elif not scope.parent or name in scope.globals:
            renames_lookup = target.member not in (None, name) and self.lookup_named(target.member)
            self.aliases.append(Alias(name, target, bool(renames_lookup)))
        elif scope.is_class or name not in scope.locals:
            # It's used by way of an attribute or a `nonlocal`, where its name can't be followed.
            self.mention_values([Reference(Root.imported(target), [])], node, place)

    # ## Functions and classes

    def visit_FunctionDef(self, node, place):
        # While a method is abstract, its subclasses can't do without theirs.
        if any(name.startswith("abstract") for one in node.decorator_list for name in self.real_names(one)):
            self.mention_values([Reference(Root.unknown, [mangled(node.name, place.scope.class_name)])], node, place)
        self.queue(node.body, place._replace(scope=self.scope_of(node, place), is_setup=False))
        self.queue([*node.decorator_list, node.args], place)
        self.queue([node.returns, *getattr(node, "type_params", [])], place._replace(is_type=True))

    visit_AsyncFunctionDef = visit_FunctionDef

    def visit_arg(self, node, place):
        self.queue([node.annotation], place._replace(is_type=True))

    def visit_ClassDef(self, node, place):
        if node in self.definitions:
            self.note_bases(node, place)
        else:
            self.mix_bases(node.bases, node, place)
        self.queue(node.body, place._replace(scope=self.scope_of(node, place)))
        self.queue([*node.decorator_list, *node.bases, *node.keywords, *getattr(node, "type_params", [])], place)

        if node.decorator_list:  # It may write methods that use the fields, as `dataclass` does.
            for field, _ in statements(node.body):
                if isinstance(field, ast.AnnAssign) and isinstance(field.target, ast.Name):
                    self.look_up([UNKNOWN], mangled(field.target.id, node.name), field, place)

    def scope_of(self, node, place):
        return Scope.of_definition(place.scope, node, self.tables[node.name, node.lineno], self.nonlocals)

    def note_decorator(self, node, place):
        is_accessor = isinstance(node, ast.Attribute) and node.attr in ("getter", "setter", "deleter")
        if not (is_accessor and place.scope.is_class):
            self.note_call(node.func if isinstance(node, ast.Call) else node, place, is_decorator=True)

    def note_call(self, callee, place, is_decorator):
        references, start = self.references(callee, place)
        if not is_string(start):  # As in "a b".split().
            place.definition.setup_calls.extend(Call(one, callee.lineno, is_decorator) for one in references)

    def note_bases(self, node, place):
        for base in node.bases:
            place.definition.bases.extend(self.bases_in(base, place))
            if not last_name(base.value if isinstance(base, ast.Subscript) else base):
                place.definition.bases.append(UNKNOWN)
        for one in node.keywords:
            if one.arg in ("metaclass", None):
                place.definition.bases.append(ABC if last_name(one.value) == "ABCMeta" else UNKNOWN)

    def bases_in(self, expression, place):
        return [one for part in possible_classes(expression) for one in self.references(part, place)[0]]

    def mix_bases(self, bases, node, place):
        """Only a class that's a definition is tracked. In any other, one base may call any method of another."""
        if len(bases) > 1 or any(isinstance(base, ast.Starred) for base in bases):
            self.mention(Use.lookup(UNKNOWN, "*"), node, place)

    # ## Lookups

    def look_up(self, holders, pattern, node, place):
        """Mentions each holder's attributes that match. It's only a lookup if the pattern has a *."""
        for holder in holders:
            if "*" in pattern:
                self.mention(Use.lookup(holder, pattern), node, place)
            else:
                self.mention_values([Reference(holder.root, [*holder.attributes, pattern])], node, place)

    def look_up_each(self, holders, names, node, place):
        """The same, for a name or a list of names."""
        for pattern in written_names(names) + ["*" for _ in unwritten_parts(names)]:
            self.look_up(holders, pattern, node, place)

    def look_up_in_some_module(self, pattern, node, place):
        # With no name to go by, it's like any other lookup in an unknown module (rule 9).
        self.mention(Use.computed_import("*") if pattern == "*" else Use.running_module, node, place)
        self.look_up([UNKNOWN], pattern, node, place)

    def import_like(self, pattern, node, place):
        # *.* says no more than *, which is how a wholly unknown name is told (rule 9).
        self.mention(Use.computed_import(re.sub(r"\*[.*]*\*", "*", pattern)), node, place)

    def read_holder(self, node, place):
        if isinstance(node, ast.Subscript) and self.is_module_table(node.value) and own_module(node.slice):
            return [own_module(node.slice)]
        return self.read_value(node, place) if node else [UNKNOWN]

    def is_module_table(self, node):
        """Whether the node is `sys.modules`, or may be that by another name."""
        if isinstance(node, ast.Name):
            return "modules" in self.imported_as[node.id]
        holder = last_name(node.value) if last_name(node) == "modules" else ""
        return "sys" in (holder, *self.imported_as[holder])

    def read_module_table(self, node, place):
        """Code that does anything else with `sys.modules` may get hold of any module that has run."""
        if self.is_module_table(node) and node not in self.followed_tables:
            self.mention(Use.running_module, node, place)

    def namespace_of(self, node, place):
        """Returns the Namespace that an expression is, or None."""
        if isinstance(node, ast.Attribute):
            return Namespace(node, node.value, node.attr) if node.attr in NAME_DICTS else None
        if not isinstance(node, ast.Call):
            return None

        function = self.function_name(node.func, place)
        if function == "getattr" and (attribute := pattern_of(argument(node.args, 1))) in NAME_DICTS:
            return Namespace(node, node.args[0], attribute)
        if len(node.args) > 1 or node.keywords:
            return None
        if node.args:
            return Namespace(node, node.args[0], "__dict__") if function == "vars" else None
        is_own = function == "globals" or function in ("locals", "vars") and not place.scope.parent
        return Namespace(node, None, "__dict__") if is_own else None

    def read_namespace(self, namespace, key, place):
        """Looks up the key in it, or any name if the key is None."""
        node, holder, attribute = namespace
        if isinstance(node, ast.Call):
            self.mention_values(self.read_value(node.func, place), node, place)
            self.queue([*node.args[2:], *node.keywords], place)  # getattr may have a default.

        pattern = pattern_of(key)
        if attribute in MODULE_DICTS:
            self.look_up_in_some_module(pattern, node, place)
            self.queue([holder], place)
        elif not holder:
            self.look_up([THIS_MODULE], pattern, node, place)
        elif not place.scope.is_instance(holder):  # An instance's has no methods.
            self.look_up(self.read_holder(holder, place), pattern, node, place)

    # ## The functions that find things by a name in a string
    #
    # Each `call_` method is given the arguments of the function that it's named after, and returns
    # those that it has read. A function that's only passed along is taken to be called with anything.

    def function_name(self, node, place):
        name = last_name(node)
        if isinstance(node, ast.Name):
            known = [one for one in self.real_names(node) if hasattr(self, "call_" + one)]
            if not known or place.scope.look_up(name) == [UNKNOWN]:
                return ""
            return known[0] if len(known) == 1 else "exec"  # That may find whatever the others can.
        if name == "object" and "patch" in self.real_names(node.value):
            return "getattr"
        is_other = name in ONLY_AS_BUILT_INS and "builtins" not in self.real_names(node.value)
        return "" if is_other else name

    def handler(self, function, place):
        return self.lookup_named(self.function_name(function, place))

    def lookup_named(self, name):
        if name in HOMES and HOMES[name] not in self.imported_modules:
            return None
        return getattr(self, "call_" + name, None)

    def call_getattr(self, arguments, node, place):
        holder = argument(arguments, 0)
        self.look_up(self.read_holder(holder, place), pattern_of(argument(arguments, 1)), node, place)
        return [holder]

    call_hasattr = call_delattr = call_getattr_static = call_getattr

    def call_setattr(self, arguments, node, place):
        if pattern_of(argument(arguments, 1)) == "__all__":
            self.export(self.read_holder(arguments[0], place), arguments[-1], place)
        return self.call_getattr(arguments, node, place)

    def call_getmembers(self, arguments, node, place):
        return self.call_getattr(arguments[:1], node, place)

    call_getmembers_static = call_getmembers

    def call_dir(self, arguments, node, place):
        if arguments:
            return self.call_getmembers(arguments, node, place)

        # Where it isn't called, it's most likely a variable. In a function, it lists no definitions.
        if isinstance(node, ast.Call) and (place.scope.is_class or not place.scope.parent):
            self.look_up([UNKNOWN if place.scope.is_class else THIS_MODULE], "*", node, place)

    def call___getattribute__(self, arguments, node, place):
        # The holder is either an argument or what stands before the dot.
        method = node.func if isinstance(node, ast.Call) else node
        receivers = self.references(method.value, place)[0] if isinstance(method, ast.Attribute) else []
        self.look_up([UNKNOWN, *receivers], pattern_of(arguments[-1] if arguments else None), node, place)

    call___delattr__ = call___getattribute__

    def call___setattr__(self, arguments, node, place):
        # The name is last but one, whether or not the object is passed first.
        is_known = len(arguments) > 1 and not isinstance(arguments[-1], ast.Starred)
        self.call___getattribute__(arguments[:-1] if is_known else [], node, place)

    def call_attrgetter(self, arguments, node, place):
        for path in arguments or [None]:
            for pattern in pattern_of(path).split("."):
                self.look_up([UNKNOWN], pattern, node, place)

    def call_methodcaller(self, arguments, node, place):
        self.call_attrgetter(arguments[:1], node, place)

    def call_eval(self, arguments, node, place):
        self.look_up([THIS_MODULE, UNKNOWN], "*", node, place)
        self.mention_values(place.scope.local_values(), node, place)

    def call_exec(self, arguments, node, place):
        self.call_eval(arguments, node, place)
        self.call_load_module(arguments, node, place)

    def call_load_module(self, arguments, node, place):
        self.import_like("*", node, place)

    call_spec_from_file_location = call_SourceFileLoader = call_load_source = call_load_module

    def call_run_path(self, arguments, node, place):
        self.call_load_module(arguments, node, place)
        self.read_run_result(node, place)

    def call_run_module(self, arguments, node, place):
        self.call_import_module(arguments, node, place)
        if not (pattern := pattern_of(argument(arguments, 0))).endswith("*"):  # Else it's matched already.
            self.import_like(pattern + ".__main__", node, place)
        self.read_run_result(node, place)

    def read_run_result(self, node, place):
        """runpy returns the module's names in a dict, where any of them may be looked up."""
        if not (isinstance(place.statement, ast.Expr) and place.statement.value is node):
            self.look_up([UNKNOWN], "*", node, place)

    def call_resolve_name(self, arguments, node, place):
        name = argument(arguments, 0)
        if is_string(name):  # What it names past its first part is left to visit_Constant.
            self.call_import_module([ast.Constant(re.split("[.:]", name.value)[0])], node, place)
        else:
            self.import_like(re.split("[.*]", pattern_of(name))[0] + "*", node, place)
            self.look_up([UNKNOWN], "*", node, place)

    call_locate = call_resolve_name

    def call_import_module(self, arguments, node, place):
        name = argument(arguments, 0)
        pattern = re.sub(r"\.__init__\Z", "", pattern_of(name)) or "."
        if own := own_module(argument(arguments, 1) if pattern == "." else name):
            self.mention_values([own], node, place)
        elif re.fullmatch(r"\w+(\.\w+)*", pattern):
            if pattern == "__main__":
                self.mention(Use.running_module, node, place)
            target = Import(ModuleName(0, pattern.split(".")), None)
            self.mention(Use.imported(target), node, place)
            self.mention_values([Reference(Root.imported(target), [])], node, place)
        elif pattern.startswith("*.") and own_module(first_piece(name)):
            self.import_like(pattern[1:], node, place)
        elif pattern.startswith(".") and (pattern.startswith("..") or not own_module(argument(arguments, 1))):
            self.import_like(pattern.lstrip(".") or "*", node, place)
        else:
            self.import_like(pattern, node, place)

    call_find_spec = call_import_module

    def call___import__(self, arguments, node, place):
        # It returns the first package in the name, or else imports the submodules that it's told to.
        pattern = pattern_of(argument(arguments, 0))
        self.call_import_module(arguments[:1], node, place)
        if own_module(argument(arguments, 0)):
            self.mention(Use.running_module, node, place)
        elif "." in pattern:
            self.call_import_module([ast.Constant(pattern.split(".")[0])], node, place)
        if len(arguments) > 3 or getattr(node, "keywords", None):
            self.import_like(pattern + ".*", node, place)

    def call_getmodule(self, arguments, node, place):
        self.mention(Use.running_module, node, place)

    def call_globals(self, arguments, node, place):
        self.look_up([THIS_MODULE], "*", node, place)

    def call_locals(self, arguments, node, place):
        self.mention_values(place.scope.local_values(), node, place)
        if place.scope.is_class:
            self.look_up([UNKNOWN], "*", node, place)

    def call_vars(self, arguments, node, place):
        self.call_locals(arguments, node, place)
        if not isinstance(node, ast.Call):
            self.look_up([UNKNOWN], "*", node, place)

    # ## `__all__`
    #
    # It's read because `from a import *` fails if a name in a's is missing.

    def read_stored_exports(self, target, place):
        """Reads what's assigned to the target, if that's an `__all__` or an item of one."""
        exporters = self.exporters(target, place)
        if not exporters and isinstance(target, ast.Subscript):
            exporters = self.exporters(target.value, place)
        if exporters:
            self.export(exporters, names_stored_in(target, place.statement), place)
        elif last_name(target) == "__all__":  # A function's or a class's own raises no doubt.
            self.export_written(names_stored_in(target, place.statement), place)

    def is_global(self, name, place):
        return place.scope.look_up(name) == [Reference(Root.global_(name), [])]

    def exporters(self, node, place):
        """Returns what an expression is the `__all__` of, or [] if it isn't one."""
        if last_name(node) == "__all__":
            if isinstance(node, ast.Attribute):
                return self.read_holder(node.value, place)
            return [THIS_MODULE] if self.is_global(node.id, place) else []
        if isinstance(node, ast.Subscript) and isinstance(node.value, ast.Call) and pattern_of(node.slice) == "__all__":
            return [THIS_MODULE] if self.function_name(node.value.func, place) in ("globals", "locals", "vars") else []
        return []

    def renamed_exporters(self, node, place):
        """The same, for the name in `from a import __all__ as name`."""
        if not isinstance(node, ast.Name) or not self.is_global(node.id, place):
            return []
        exporters = imported_exporters([alias.target for alias in self.aliases if alias.name == node.id])
        return exporters if exporters and not self.file_table.lookup(node.id).is_assigned() else []

    def export(self, exporters, names, place):
        if exporters == [THIS_MODULE]:
            self.export_written(names, place)
            for part in unwritten_parts(names):
                self.export_lists(self.exporters(part, place) or self.renamed_exporters(part, place), place)
        else:
            self.look_up_each(exporters, names, place.statement, place)

    def export_written(self, names, place):
        for name in written_names(names):
            self.mention(Use.exported(Export.written(name)), place.statement, place)

    def export_lists(self, sources, place):
        """Exports the `__all__` of each source, or computed names if there's none."""
        for export in [Export.all_of(source) for source in sources] or [Export.computed]:
            self.mention(Use.exported(export), place.statement, place)

"""The Python side of outline.stet: parses one file, and says what it defines."""
import ast
import importlib.util
import warnings

from stet import BadSource, Definition, Kind, Outline

FUNCTIONS = (ast.FunctionDef, ast.AsyncFunctionDef)

# The parser warns of such things as odd escapes, which are no business of ours.
warnings.simplefilter("ignore")


def outline(source):
    try:
        text = importlib.util.decode_source(source)
        tree = ast.parse(text)
    except SyntaxError as error:
        raise BadSource(f"line {error.lineno}: {error.msg}" if error.lineno else error.msg)
    except (ValueError, LookupError) as error:
        raise BadSource(str(error))
    except (RecursionError, MemoryError):
        raise BadSource("it's nested too deeply for Python's parser")

    # str.splitlines would also split at a form feed, which Python's parser doesn't.
    lines = text.encode().splitlines()
    definitions = find_definitions(tree, lines)
    return Outline(len(lines), list(definitions.values()))


def find_definitions(tree, lines):
    """Returns a Definition for each node that makes one, in the order of the file."""
    definitions = {tree: Definition(Kind.file, "", [], None, 1, len(lines))}

    def add_members(parent, owner):
        is_file = parent is tree
        prefix = "" if is_file else definitions[parent].title + "."
        for node, is_plain in statements(parent.body):
            if isinstance(node, FUNCTIONS):
                kind, names = Kind.function if is_file else Kind.method, [node.name]
            elif isinstance(node, ast.ClassDef):
                kind, names = Kind.class_, [node.name]
            elif is_file and is_plain and assigned_names(node) and has_own_lines(node, lines):
                kind, names = Kind.constant, assigned_names(node)
            else:
                continue

            position, first = len(definitions), first_line(node, lines)
            keys = [mangled(name, None if is_file else parent.name) for name in names]
            title = prefix + ", ".join(names)
            definitions[node] = Definition(kind, title, keys, owner, first, node.end_lineno - first + 1)
            if kind == Kind.class_:
                add_members(node, position)

    add_members(tree, 0)
    return definitions


def statements(body):
    """Yields the statements of one scope in order, each with whether only `if`s surround it.

    An assignment in a loop is no constant, and one in a `try` may be there to see if it raises.
    """
    stack = [(node, True) for node in reversed(body)]
    while stack:
        node, is_plain = stack.pop()
        yield node, is_plain
        if not isinstance(node, (*FUNCTIONS, ast.ClassDef)):
            for child in reversed(list(ast.iter_child_nodes(node))):
                if isinstance(child, (ast.stmt, ast.ExceptHandler, ast.match_case)):
                    stack.append((child, is_plain and isinstance(node, ast.If)))


def assigned_names(node):
    """Returns the names that a statement assigns to, or [] unless that's all that it changes."""
    if isinstance(node, ast.Assign):
        targets = node.targets
    elif isinstance(node, ast.AnnAssign) and node.value:
        targets = [node.target]
    else:
        return []

    parts = [part for target in targets for part in ast.walk(target)]
    if any(isinstance(part, (ast.Attribute, ast.Subscript)) for part in parts):
        return []
    if any(isinstance(part, ast.NamedExpr) for part in ast.walk(node)):
        return []
    return [part.id for part in parts if isinstance(part, ast.Name)]


def has_own_lines(node, lines):
    before = lines[node.lineno - 1][: node.col_offset].strip()
    after = lines[node.end_lineno - 1][node.end_col_offset :].lstrip(b"; \t\f")
    is_continued = node.lineno > 1 and lines[node.lineno - 2].endswith(b"\\")
    return not before and not is_continued and after[:1] in (b"", b"#")


def first_line(node, lines):
    if not getattr(node, "decorator_list", None):
        return node.lineno

    # A decorator in parentheses may begin below its @.
    line = node.decorator_list[0].lineno
    while not lines[line - 1].lstrip().startswith(b"@"):
        line -= 1
    return line


def mangled(name, class_name):
    """Inside class Shop, Python reads __key as _Shop__key."""
    stem = (class_name or "").lstrip("_")
    is_private = name.startswith("__") and not name.endswith("__")
    return f"_{stem}{name}" if stem and is_private else name

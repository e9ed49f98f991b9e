# Helpers for the scripts that try this package in a program that imports it. Source this from the
# package's top, and it moves to a new project that has the package.

package=$(pwd)
projects=$(mktemp -d)
trap 'rm -rf "$projects"' EXIT

# Moves to a new project with this name, a tool or a package, that has this package and no tests.
start_project() {
  mkdir "$projects/$1"
  cd "$projects/$1"
  stet new . "$2" empty >/dev/null 2>&1
  stet add "$package" local/tuninglist
  rm -f src/main.tests "$1.tests"
}

start_project program tool

# Releases the program that's on standard input, and checks that it prints the argument.
expect_release() {
  cat > src/main.stet
  rm -rf out
  stet release
  printed=$(out/main)
  if [ "$printed" != "$1" ]; then
    echo "The program printed \"$printed\", and not \"$1\"." >&2
    exit 1
  fi
}

# Prints a function whose claim isn't about the list. A program that calls it repeats the proofs.
unrelated_claim() {
  cat <<'END'
fn triple(n: u8) -> Int {
  claim result >= n

  Int(n) * 3
}
END
}

# Prints the start of a program, with some kinds of item.
item_types() {
  cat <<'END'
import local/tuninglist { Layout, TuningList }

data Job { name: Text, weight: F64, tags: List<Text>, owners: Map<Text, Int> }
type Shape = dot | line(Int) | group(List<Shape>)
unique type Ticket { number: Int }
data Rule { run: fn(Int) -> Int }
type Node { kids: TuningList<Node> }
type Value = number(Int) | list(TuningList<Value>)

fn double(n: Int) -> Int { n * 2 }
END
}

# Prints that start, and then functions that make every call on a list.
# An argument takes the place of the statement that changes an item in place.
every_call() {
  change=${1:-'if edit list.get(4) is some(item) { item = make() }'}
  cat <<END
$(item_types)

fn use_every_call<T: Owned>(make: fn() -> T) {
  var list = TuningList.of(List.filled_by(300, _ => make()))
  for layout in Layout.all {
    list.lock(layout)
    list.push(make())
    list.push_front(make())
    list.insert(1, make())
    _ = (list.set(2, make()), list.remove(3), list.pop(), list.pop_front())
    list.insert_all(1, [make(), make()])
    list.append([make(), make()])
    _ = (list.replace_range(1, 3, [make()]), list.remove_range(2, 5))
    $change
    check(list.peek(5) is not none and list.iter().count() == 300)
    check(list.iter_range(1, 5).count() == 4 and list.size() == 300 and not list.is_empty())
    check(list.layout() == layout and list.is_locked())
    check(list.savings(layout).amount() == 0 and list.conversion_cost(layout) == 0)
    list.unlock()
    list.pack()
  }

  check(list.costs().operations == 48 and list.switches().size == 6)
  check(not "{list.take_switches()}".is_empty())
  list.clear()
  check(list.into_list().is_empty() and TuningList<T>.new().is_empty())
}

// This adds the calls that only some items allow.
fn copy_and_use_every_call<T: Owned + Copy + Equal>(make: fn() -> T) {
  use_every_call(() => make())
  var list = TuningList.of([make()])
  for layout in Layout.all {
    list.lock(layout)
    check(list == TuningList.of(list.to_list()))
  }
}

fn check(is_right: Bool) {
  if not is_right { panic("a call gave the wrong answer") }
}
END
}

// Compiles and runs what's emitted for each language that's installed, and compares the answers
// with those of Python's fractions. C and Rust are built to stop at any signed overflow.
import big { Integer }
import exec
import formulas { Condition, Formula, Target, big_constant, emit }
import io
import targets
import ./support/cases { Case, names }
import ./support/edited
import ./support/examples

// There are this many random formulas with choices, and as many without.
const case_count = 400

table Language | file: Str   | tool: Setting | command: Str {
  c            | "main.c"    | "gcc"         | "gcc -std=c11 -fsanitize=undefined -fno-sanitize-recover main.c -o main && ./main"
  java         | "Main.java" | "java"        | "java Main.java"
  go           | "main.go"   | "go"          | "go run main.go"
  rust         | "main.rs"   | "rustc"       | "rustc --edition 2021 -C overflow-checks=on main.rs -o main && ./main"
  javascript   | "main.js"   | "node"        | "node main.js"
  python       | "main.py"   | "python3"     | "python3 main.py"
}

// A description to check, and the language that it describes.
data Subject { title: Text, language: Language, target: Target }

fn subjects() -> List<Subject> {
  [
    Subject { title: "C", language: :c, target: targets.c() },
    Subject { title: "Java", language: :java, target: targets.java() },
    Subject { title: "Go", language: :go, target: targets.go() },
    Subject { title: "Rust", language: :rust, target: targets.rust() },
    Subject { title: "JavaScript", language: :javascript, target: targets.javascript() },
    Subject { title: "Python", language: :python, target: targets.python() },
    Subject { title: "C with 128 bits", language: :c, target: edited.wide_c() },
    Subject { title: "Rust with methods", language: :rust, target: edited.rust_with_methods() },
    Subject {
      title: "Python with methods",
      language: :python,
      target: edited.python_with_methods(),
    },
    Subject { title: "C that negates", language: :c, target: edited.negating_c() },
    Subject { title: "Python that negates", language: :python, target: edited.negating_python() },
    Subject { title: "Truncating Python", language: :python, target: edited.truncating_python() },
    Subject { title: "Careful Python", language: :python, target: edited.careful_python() },
    Subject { title: "Euclidean Python", language: :python, target: edited.euclidean_python() },
    Subject { title: "Python with `or`", language: :python, target: edited.python_with_or() },
    Subject { title: "C with `||`", language: :c, target: edited.c_with_or() },
    Subject {
      title: "JavaScript with `,`",
      language: :javascript,
      target: edited.javascript_with_comma(),
    },
    Subject { title: "Python with `not`", language: :python, target: edited.python_with_not() },
    Subject { title: "Rust with a block", language: :rust, target: edited.rust_with_block() },
    Subject { title: "C with guards", language: :c, target: edited.guarded_c() },
  ]
}

// A function that prints the formula's value, and checks that it has the type that was promised.
fn function(language: Language, name: Str, case: Case) -> Text {
  value = case.emitted.expression
  t = case.emitted.type_name
  inputs = case.emitted.input_types
  parameters = inputs
    .map((input, input_type) => match language {
      :c | :java => "{input_type} {input}"
      :go => "{input} {input_type}"
      :rust => "{input}: {input_type}"
      :javascript | :python => "{input}"
    })
    .join(", ")

  match language {
    :c => "void {name}({parameters}) \{ SHOW(_Generic({value}, {t}: {value})); }"
    :java =>
      "static void {name}({parameters}) \{ {boxed(t)} v = {value}; System.out.println((long) v); }"
    :go => "func {name}({parameters}) \{ var v {t} = {value}; fmt.Println(v) }"
    :rust => "fn {name}({parameters}) \{ let v: {t} = {value}; show(v); }"
    :javascript => "function {name}({parameters}) \{ show({value}, {t}); }"
    :python => "def {name}({parameters}): print({value})"
  }
}

// Java widens a primitive without being asked, but only boxes one into its own class.
table boxed(type_name: Str) -> Str {
  "byte"  => "Byte"
  "short" => "Short"
  "char"  => "Character"
  "int"   => "Integer"
  else    => "Long"
}

fn program(language: Language, target: Target, all: [Case]) -> Text {
  var helpers = Map<Text, Text>(), functions = List<Text>(), calls = List<Text>()
  for index, case in all {
    for name, source in case.emitted.helpers {
      if helpers.get_or_insert(name, source) != source { panic("two helpers are named {name}") }
    }

    functions.push(function(language, "f{index}", case))
    types = case.emitted.input_types.values()
    for point in case.points {
      arguments = List.filled_by(
        point.size,
        at => emit(big_constant(point[at]), [], target, types[at]).expression,
      )
      calls.push("f{index}({arguments.join(", ")});")
    }
  }

  definitions = (helpers.values() + functions).join("\n")
  body = calls.join("\n")
  match language {
    :c => "{c_prelude}\n{definitions}\nint main(void) \{\n{body}\n}\n"
    :java => "class Main \{\n{definitions}\n{java_main(calls)}\n}\n"
    :go => "package main\nimport \"fmt\"\n{definitions}\nfunc main() \{\n{body}\n}\n"
    :rust => "{rust_prelude}\n{definitions}\nfn main() \{\n{body}\n}\n"
    :javascript => "{javascript_prelude}\n{definitions}\n{body}\n"
    :python => "{definitions}\n{body}\n"
  }
}

const c_prelude = """
  #include <stdint.h>
  #include <stdio.h>
  static void digits(unsigned __int128 v) \{ if (v > 9) digits(v / 10); putchar('0' + v % 10); }
  #define SHOW(v) ((v) < 0 ? (putchar('-'), digits(-(unsigned __int128)(v))) : digits(v), putchar('\\n'))
  """

const rust_prelude = `fn show<T: std::fmt::Display>(v: T) { println!("{v}"); }`

const javascript_prelude = `function show(v, type) { console.log(v.constructor === type ? (Object.is(v, -0) ? "-0" : String(v)) : "wrong type"); }`

// A Java method can only have 64 KB of code, so the calls are spread over several.
fn java_main(calls: [Text]) -> Text {
  var methods = "", body = ""
  for index, chunk in calls.chunks(500).list() {
    methods.add("static void part{index}() \{\n{chunk.join("\n")}\n}\n")
    body.add("part{index}(); ")
  }

  "{methods}public static void main(String[] args) \{ {body}}"
}

// With these definitions, `in_python` gives a Python expression.
const reference_prelude = """
  from fractions import Fraction
  from math import ceil, floor, trunc
  def floor_div(a, b): return floor(Fraction(a, b))
  def ceil_div(a, b): return ceil(Fraction(a, b))
  def trunc_div(a, b): return trunc(Fraction(a, b))
  def euclid_div(a, b): return floor_div(a, b) if b > 0 else ceil_div(a, b)
  def nearest_div(a, b): return trunc(Fraction(a, b) + Fraction(1 if a * b > 0 else -1, 2))
  def floor_rem(a, b): return a - b * floor_div(a, b)
  def ceil_rem(a, b): return a - b * ceil_div(a, b)
  def trunc_rem(a, b): return a - b * trunc_div(a, b)
  def euclid_rem(a, b): return a - b * euclid_div(a, b)
  def nearest_rem(a, b): return a - b * nearest_div(a, b)
  """

// allow(deep-input): The formulas are only a few levels deep.
fn in_python(formula: Formula) -> Text {
  match formula {
    :constant(_) | :input(_) => "({formula})"
    :negation(inner) => "(-{in_python(inner)})"
    :magnitude(inner) => "abs({in_python(inner)})"
    :binary(operator, left, right) => {
      (a, b) = (in_python(left), in_python(right))
      match operator {
        :arithmetic(arithmetic) => "({a} {arithmetic.symbol} {b})"
        :division(part, rounding) => "{rounding.word}_{part.word}({a}, {b})"
        :extreme(which) => "{which.name}({a}, {b})"
      }
    }
    :choice(condition, then, otherwise) =>
      "({in_python(then)} if {condition_in_python(condition)} else {in_python(otherwise)})"
  }
}

fn condition_in_python(condition: Condition) -> Text {
  match condition {
    :comparison(relation, left, right) => "({in_python(left)} {relation.symbol} {in_python(right)})"
    :junction(connective, left, right) =>
      "({condition_in_python(left)} {connective.word} {condition_in_python(right)})"
    :opposite(inner) => "(not {condition_in_python(inner)})"
  }
}

fn reference_program(all: [Case]) -> Text {
  var lines: List<Text> = [reference_prelude]
  for case in all {
    points = case.points.map(point => "({point.map(value => value.decimal()).join(", ")})")

    // A formula with no choice prints as Python, so this checks its printed form too.
    printed = "{case.formula}"
    value = if printed.contains("if ") { in_python(case.formula) } else { printed }
    lines.push("for {names.join(", ")} in [{points.join(", ")}]: print({value})")
  }

  lines.join("\n")
}

fn run(language: Language, source: Str) -> Text {
  io.with_temp_folder(folder => {
    io.save("{folder}/{language.file}", source)
    command = exec.any_command(["sh", "-c", language.command])
    exec.output(command, exec.Start { folder }, timeout: 5m)
  })
}

fn check(subject: Subject) {
  all = examples.all_for(subject.target)
    + [false, true].flat_map(has_choices => cases.generate(subject.target, case_count, has_choices))
  printed = run(subject.language, program(subject.language, subject.target, all))
  expected = run(:python, reference_program(all))
  answers = printed.lines()
  references = expected.lines()
  var at = 0
  for case in all {
    for row, point in case.points {
      answer = Integer.parse_decimal(references[at]) else panic("Python printed {references[at]}")
      range = case.emitted.range
      is_in_range = range.low.compare(answer) <= 0 and answer.compare(range.high) <= 0
      is_as_stated = case.answers is not some(stated) or "{stated[row]}" == answers[at]
      if answers[at] != references[at] or not is_in_range or not is_as_stated {
        Log.line("{case.formula} at {point} is {answer}, and its range is {range}")
        panic("in {subject.title}, {case.emitted.expression} gave {answers[at]}")
      }

      at += 1
    }
  }

  Console.print("{subject.title}: {at} answers of {all.size} formulas are exact")
}

fn main() {
  if exec.which("python3") is none {
    return io.save("{Env.get("SKIP_FILE") else "/dev/stderr"}", "python3 isn't installed")
  }

  for subject in subjects() {
    if exec.which(subject.language.tool) is none {
      Console.print("{subject.title}: skipped, since {subject.language.tool} isn't installed")
    } else {
      check(subject)
    }
  }
}

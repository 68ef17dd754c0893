// Reads emitted text, in a language that has every template of toy.tests at once.
//
// It only knows that `*` binds more tightly than `+` and `-`, and that those group to the left. It
// panics at text that needs any other precedence, such as `a div b * c`, so what it reads means the
// same in a language that has any.
import scan { Scanner }
import ../core/formula { Arithmetic, Connective, Part, Relation }
import ../core/target { Target }

// The template that the text was written from.
pub type Template = Text

pub type Node =
  | literal(Template, Text, i128)
  | variable(Text)
  | cast(Template, Text, Node)
  | negation(Node)
  | arithmetic(Arithmetic, Node, Node)
  | division(Template, Part, Node, Node)
  | call(Text, List<Node>)
  | choice(Text?, Node, Node, Node)  // It has a type if the text names one.
  // The rest are conditions.
  | comparison(Relation, Node, Node)
  | junction(Connective, Node, Node)
  | opposite(Node)

pub data Parameter { name: Text, type_name: Text? }

pub data Function {
  name: Text,
  parameters: List<Parameter>,
  type_name: Text?,
  condition: Node,
  then: Node,
  otherwise: Node,
}

const digits = ascii_set("0123456789")
const word = ascii_set("abcdefghijklmnopqrstuvwxyz_0123456789")

pub fn read_expression(target: Target, text: Str) -> Node {
  read_all(text, (edit input) => expression(target, edit input))
}

fn read_all(text: Str, read: fn(edit Scanner) -> Node) -> Node {
  var input = scan.new(text)
  node = read(edit input)
  if not input.is_at_end() { panic("can't read past byte {input.offset()} of {text}") }
  node
}

fn skip(edit input: Scanner, text: Str) {
  if not input.eat(text) { panic("`{text}` is missing at byte {input.offset()}") }
}

fn number(edit input: Scanner) -> i128 {
  i128.parse(input.eat_while(digits)) catch _ { panic("a number is missing") }
}

// These templates have to be alone in parentheses. One has a comma, which would end an argument,
// and the other has a block, which would end a statement.
fn parenthesized(target: Target, edit input: Scanner) -> Node {
  for (before, between) in [("check(), ", " / "), ("do \{ ", " } / ")] {
    if input.eat(before) {
      a = atom_before(target, edit input, between)
      return :division("{before}\{a}{between}\{b}", :quotient, a, atom(target, edit input))
    }
  }

  expression(target, edit input)
}

// Reads a type's name, if one comes next between these two texts.
fn type_between(target: Target, edit input: Scanner, before: Str, after: Str) -> Text? {
  var ahead = copy input
  if not ahead.eat(before) { return none }
  name = ahead.eat_while(word)
  if not (target.types.has(name) and ahead.eat(after)) { return none }
  skip(edit input, "{before}{name}{after}")
  name
}

// A template with an open end has to be a whole expression, and its operands have to be atoms.
fn expression(target: Target, edit input: Scanner) -> Node {
  if input.eat("-") { return :negation(atom(target, edit input)) }
  if input.eat("!") or input.eat("not ") or (input.rest.starts_with("not(") and input.eat("not")) {
    return :opposite(atom(target, edit input))
  }

  if choice_by_keyword(target, edit input) is some(node) { return node }
  if type_between(target, edit input, "(", ")") is some(name) {
    return :cast(`({type}){x}`, name, atom(target, edit input))
  }

  if type_between(target, edit input, "", " #") is some(name) {
    return :literal(`{type} #{x}`, name, number(edit input))
  }

  first = atom(target, edit input)
  for infix in [" as ", "::"] {
    if type_between(target, edit input, infix, "") is some(name) {
      return :cast("\{x}{infix}\{type}", name, first)
    }
  }

  for (infix, part) in [
    (" / ", Part.quotient),
    (" div ", :quotient),
    (".over.", :quotient),
    (" % ", :remainder),
    (" rem ", :remainder),
  ] {
    if input.eat(infix) {
      return :division("\{a}{infix}\{b}", part, first, atom(target, edit input))
    }
  }

  for relation in Relation.all {
    if input.eat(" {relation.symbol} ") {
      return :comparison(relation, first, atom(target, edit input))
    }
  }

  for connective in Connective.all {
    if input.eat(" {connective.word} ") {
      return :junction(connective, first, atom(target, edit input))
    }
  }

  if input.eat(" ? ") {
    then = atom_before(target, edit input, " : ")
    return :choice(none, first, then, atom(target, edit input))
  }

  if input.eat(" if ") {
    condition = atom_before(target, edit input, " else ")
    return :choice(none, condition, first, atom(target, edit input))
  }

  sum(target, first, edit input)
}

fn choice_by_keyword(target: Target, edit input: Scanner) -> Node? {
  if input.eat("CASE WHEN ") {
    parts = [" THEN ", " ELSE ", " END"].map(after => atom_before(target, edit input, after))
    return :choice(none, parts[0], parts[1], parts[2])
  }

  if not input.eat("if ") { return none }
  parts = [" \{ ", " } else \{ ", " }"].map(after => {
    part = expression(target, edit input)
    skip(edit input, after)
    part
  })

  :choice(none, parts[0], parts[1], parts[2])
}

fn atom_before(target: Target, edit input: Scanner, after: Str) -> Node {
  node = atom(target, edit input)
  skip(edit input, after)
  node
}

fn sum(target: Target, take first: Node, edit input: Scanner) -> Node {
  var node = product(target, first, edit input)
  loop {
    operator: Arithmetic = if input.eat(" + ") {
      :add
    } else if input.eat(" - ") {
      :sub
    } else {
      return node
    }

    next = atom(target, edit input)
    node = :arithmetic(operator, node, product(target, next, edit input))
  }
}

fn product(target: Target, take first: Node, edit input: Scanner) -> Node {
  var node = first
  while input.eat(" * ") { node = :arithmetic(:mul, node, atom(target, edit input)) }
  node
}

fn atom(target: Target, edit input: Scanner) -> Node {
  is_number = input.peek_byte() is some('0'..='9')
  var node = primary(target, edit input)
  while not input.rest.starts_with(".over.") and input.eat(".") {
    if is_number { panic("a dot or a minus beside a number may be part of it") }
    if type_between(target, edit input, "to_", "()") is some(name) {
      node = :cast(`{x}.to_{type}()`, name, node)
      continue
    }

    part = division_word(edit input, "(") else panic("no such method")
    node = :division("\{a}.{part.word}(\{b})", part, node, expression(target, edit input))
    skip(edit input, ")")
  }

  node
}

fn division_word(edit input: Scanner, after: Str) -> Part? {
  for part in Part.all {
    if input.eat("{part.word}{after}") { return part }
  }

  none
}

fn primary(target: Target, edit input: Scanner) -> Node {
  if input.peek_byte() is some('0'..='9') {
    value = number(edit input)
    if type_between(target, edit input, "", "") is some(name) {
      return :literal(`{x}{type}`, name, value)
    }

    plain =
      target.types.filter_map((name, found) => if found.literal == `{x}` { name } else { none })
    return :literal(`{x}`, plain.first() else panic("bare digits have no type"), value)
  }

  if bracketed(target, edit input) is some(node) {
    skip(edit input, ")")
    return node
  }

  :variable(input.eat_while(word))
}

// Reads a template that ends with a parenthesis, up to that parenthesis.
fn bracketed(target: Target, edit input: Scanner) -> Node? {
  for (before, after) in [("", "("), ("convert(", ", "), ("cast<", ">(")] {
    if type_between(target, edit input, before, after) is some(name) {
      return :cast("{before}\{type}{after}\{x})", name, expression(target, edit input))
    }
  }

  if input.eat("CAST(") {
    operand = atom(target, edit input)
    name = type_between(target, edit input, " AS ", "") else panic("a cast has no type")
    return :cast(`CAST({x} AS {type})`, name, operand)
  }

  if type_between(target, edit input, "", `.of("`) is some(name) {
    value = number(edit input)
    skip(edit input, `"`)
    return :literal(`{type}.of("{x}")`, name, value)
  }

  if input.eat("Math.round(") {
    a = atom(target, edit input)
    skip(edit input, " / ")
    return :division(`Math.round({a} / {b})`, :quotient, a, atom(target, edit input))
  }

  if division_word(edit input, "_into(") is some(part) {
    b = expression(target, edit input)
    skip(edit input, ", ")
    return :division("{part.word}_into(\{b}, \{a})", part, expression(target, edit input), b)
  }

  if input.eat("(") { return parenthesized(target, edit input) }
  var ahead = copy input
  name = ahead.eat_while(word)
  if not input.eat("{name}(") { return none }
  if name == "not" { panic("`not` is an operator, even before a parenthesis") }
  var arguments: List<Node> = [expression(target, edit input)]
  while input.eat(", ") { arguments.push(expression(target, edit input)) }
  built_in(name, arguments) else :call(name, arguments)
}

// These look like calls, but a choice and a junction only evaluate the arguments that they need.
fn built_in(name: Str, arguments: [Node]) -> Node? {
  match arguments {
    [a] if name == "opposite" => :opposite(a)
    [a, b] => if Relation.from_name(name) is some(relation) {
      :comparison(relation, a, b)
    } else {
      :junction(try Connective.from_name(name), a, b)
    }
    [condition, a, b] => :choice(try name.strip_prefix("choose_"), condition, a, b)
    else => none
  }
}

// What the text has in each of the template's slots, or none if it doesn't have that shape.
fn slots_of(template: Str, text: Str) -> Map<Text, Text>? {
  pieces = template.split('{').list()
  var rest = try text.strip_prefix(pieces[0]), slots = Map<Text, Text>()
  for index in 1..pieces.size {
    (slot, following) = pieces[index].cut('}')
    separator = try following
    var value = rest
    if index == pieces.size - 1 {
      value = try rest.strip_suffix(separator)
    } else {
      (before, after) = rest.cut_text(separator)
      value = before
      rest = try after
    }

    if slots.get_or_insert(slot, value) != value { return none }
  }

  slots
}

pub fn read_function(target: Target, source: Str) -> Function {
  syntax = target.helpers
  slots = slots_of(syntax.definition, source) else panic("can't read {source}")
  parameters = slots["parameters"].split_text(", ").map(text => {
    parts = slots_of(syntax.parameter, text) else panic("can't read {text}")
    Parameter { name: parts["name"], type_name: parts.get("type") }
  })

  Function {
    name: slots["name"],
    parameters,
    type_name: slots.get("type"),
    condition: helper_condition(target, condition_in(syntax.definition, slots, "condition")),
    then: number_in(target, syntax.definition, slots, "then"),
    otherwise: number_in(target, syntax.definition, slots, "otherwise"),
  }
}

// A helper has its own templates, for one comparison or the "and" of two.
fn helper_condition(target: Target, text: Str) -> Node {
  both = target.helpers.both
  parts = slots_of(both, text) else return helper_comparison(target, text)
  :junction(
    :both,
    helper_comparison(target, condition_in(both, parts, "a")),
    helper_comparison(target, condition_in(both, parts, "b")),
  )
}

fn helper_comparison(target: Target, text: Str) -> Node {
  for (relation, template) in [
    (Relation.not_equal, target.helpers.not_equal[..]),
    (:less, `{a} < {b}`),
    (:greater, `{a} > {b}`),
  ] {
    slots = slots_of(template, text) else continue
    left = number_in(target, template, slots, "a")
    return :comparison(relation, left, number_in(target, template, slots, "b"))
  }

  panic("can't read {text}")
}

// What's in a slot has to hold together as a plain name would, unless the template sees to that.
fn number_in(target: Target, template: Str, slots: Map<Text, Text>, name: Str) -> Node {
  if encloses(template, name) { return read_expression(target, slots[name]) }
  read_all(slots[name], (edit input) => atom(target, edit input))
}

// The same, for a condition. It's returned without the parentheses that hold it together.
fn condition_in(template: Str, slots: Map<Text, Text>, name: Str) -> Text {
  text = slots[name]
  if encloses(template, name) { return text }
  start = text.bytes.skip(0, word)
  if text[..start] == "not" or not is_bracketed(text[start..]) {
    panic("nothing holds {text} together in {template}")
  }

  if start > 0 { text } else { text[1..text.size - 1] }
}

fn encloses(template: Str, name: Str) -> Bool {
  template.count("(\{{name}})") == template.count("\{{name}}")
}

// Whether it begins with a parenthesis that's only closed at its end.
fn is_bracketed(text: Str) -> Bool {
  var depth = 0
  for at, byte in text.bytes {
    if byte == '(' { depth += 1 }
    if byte == ')' { depth -= 1 }
    if depth == 0 { return at > 0 and at == text.size - 1 }
  }

  false
}

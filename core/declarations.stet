// Gives each input a variable of the generated code, with a type that holds its range.
import ./execution { State, fits, fits_range }
import ./formula { Formula }
import ./justification { is_unfit }
import ./meaning { Values }
import ./problem { Problem }
import ./range { Range }
import ./target as rules { Target, has_no_room }

// A variable of the generated code. If it has no type yet, the first that holds it is chosen.
pub data Input { name: Text, range: Range, type_name: Text? = none }

pub fn Input.new(name: Str, low: i128, high: i128, type_name: Str? = none) -> Input {
  require low <= high

  Input { name, range: Range(low, high), type_name }
}

// An input whose type has been looked for. If none holds it, it's refused where the formula uses
// it, since another fault may come first.
pub data Variable { range: Range, type_name: Text? }

// Whether each input has a value within its range.
pub spec fn is_in_range(inputs: [Input], values: Values) -> Bool {
  every input in inputs {
    values.get(input.name) is some(value) and input.range.has(value.value())
  }
}

// Whether the type holds the input's range, and is the caller's own if the input has one.
spec fn is_type_for(input: Input, type_name: Text, target: Target) -> Bool {
  fits_range(target, type_name, input.range)
    and (input.type_name is none or input.type_name == type_name)
}

// Whether there's such a type for each input, in the same order.
pub spec fn are_types_for(inputs: [Input], types: Map<Text, Text>, target: Target) -> Bool {
  types.keys() == inputs.map(input => input.name) and every input in inputs {
    types.get(input.name) is some(type_name) and is_type_for(input, type_name, target)
  }
}

pub fn declare(inputs: [Input], target: Target) -> Map<Text, Variable> {
  claim if succeeds { every_variable_has_input(result, inputs, target) }
  claim if succeeds { every_input_has_variable(result, inputs, target) }
  claim if succeeds { lack_types_for_cause(result, target) }
  claim if fails problem { problem is :duplicate_input(_) or is_unfit(problem, target) }

  var variables = Map<Text, Variable>()
  for done, input in inputs {
    // The proof is much quicker with both of these.
    invariant every_variable_has_input(variables, inputs, target)
    invariant every_input_has_variable(variables, inputs[..done], target)

    if variables.has(input.name) { fail Problem.duplicate_input(input.name) }
    variables[input.name] = Variable { range: input.range, type_name: type_for(input, target) }
  }

  variables
}

// Whether each variable has an input's range, and no type that's too narrow for it.
spec fn every_variable_has_input(
  variables: Map<Text, Variable>,
  inputs: [Input],
  target: Target,
) -> Bool {
  every name, variable in variables {
    (variable.type_name is not some(type_name) or fits_range(target, type_name, variable.range))
      and any input in inputs { input.name == name and input.range == variable.range }
  }
}

// Whether each input has a variable, in the same order.
spec fn every_input_has_variable(
  variables: Map<Text, Variable>,
  inputs: [Input],
  target: Target,
) -> Bool {
  variables.keys() == inputs.map(input => input.name) and every input in inputs {
    variables.get(input.name) is some(variable)
      and (variable.type_name is not some(type_name) or is_type_for(input, type_name, target))
  }
}

pub spec fn lack_types_for_cause(variables: Map<Text, Variable>, target: Target) -> Bool {
  every _, variable in variables {
    variable.type_name is not none or has_no_room(target, variable.range)
  }
}

// Even an input that the formula doesn't use needs a type.
pub fn types_of(variables: Map<Text, Variable>) -> Map<Text, Text> {
  claim if fails problem {
    problem is :too_wide(:input(name), needed)
      and variables.get(name) is some(variable)
      and variable.type_name is none
      and variable.range == needed
  }

  claim if succeeds { result.keys() == variables.keys() }
  claim if succeeds {
    every name, variable in variables { result.get(name) == variable.type_name }
  }

  var types = Map<Text, Text>()
  names = variables.keys()
  for done, name in names {
    invariant types.keys() == names[..done]

    types[name] = type_of(name, variables[name])
  }

  types
}

pub fn type_of(name: Str, variable: Variable) -> Text {
  variable.type_name else fail Problem.too_wide(:input(name), variable.range)
}

fn type_for(input: Input, target: Target) -> Text? {
  claim if succeeds and result is some(type_name) { is_type_for(input, type_name, target) }
  claim if succeeds and result is none { has_no_room(target, input.range) }
  claim if fails problem { is_unfit(problem, target) }

  if input.type_name is some(given) {
    check_fit(:input(input.name), input.range, given, target)
    return given
  }

  for name, _ in target.types {
    if rules.holds(target, name, input.range) { return name }
  }

  none
}

pub fn check_fit(formula: Formula, range: Range, type_name: Str, target: Target) {
  if not target.types.has(type_name) { fail Problem.unknown_type(type_name) }
  if not rules.holds(target, type_name, range) {
    fail Problem.does_not_fit(formula, range, type_name)
  }
}

pub spec fn is_ready(variables: Map<Text, Variable>, target: Target, state: State) -> Bool {
  every name, variable in variables {
    variable.type_name is some(type_name)
      and state.types.get(name) == type_name
      and state.values.get(name) is some(value)
      and variable.range.has(value.value())
      and fits(target, type_name, value.value())
  }
}

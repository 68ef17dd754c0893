// The forms that choices and conditions are written in. A description may lack any of them.
import ./formula { Connective, Relation }
import ./target { ChoiceSyntax }

pub type Form = choice | comparison(Relation) | junction(Connective) | opposite

pub fn Form.template(self, syntax: ChoiceSyntax) -> Text? {
  match self {
    :choice => syntax.choice
    :comparison(:less) => syntax.less
    :comparison(:at_most) => syntax.at_most
    :comparison(:greater) => syntax.greater
    :comparison(:at_least) => syntax.at_least
    :comparison(:equal) => syntax.equal
    :comparison(:not_equal) => syntax.not_equal
    :junction(:both) => syntax.both
    :junction(:either) => syntax.either
    :opposite => syntax.opposite
  }
}

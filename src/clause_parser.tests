import addr
import ./tokens { Mistake }

fn parse(text: Str) -> Clause {
  var tokens = Tokens(text)
  clause = read_clause(edit tokens, Map.of_pairs([("A", 0), ("B", 1)]))
  tokens.end_statement()
  clause
}

fn condition(text: Str) -> Condition { parse("if {text} then accept").condition }

fn refusal(text: Str) -> Text {
  _ = parse(text) catch mistake { return "{mistake.column}: {mistake.message}" }
  "accepted"
}

test "a clause has a line, a source, actions and an ending" {
  expect parse("if tagged x then\n prefer 4294967295, prepend 2, tag y,\n untag x, reject")
    == Clause {
      line: 1,
      source: "if tagged x then prefer 4294967295, prepend 2, tag y, untag x, reject",
      condition: :tagged("x"),
      actions: [:prefer(4294967295), :prepend(2), :tag("y"), :untag("x")],
      ending: :reject,
    }

  expect parse("tag x") is Clause { condition: :all_of([]), ending: :go_on, .. }
}

test "each kind of condition" {
  block = addr.parse_net("2001:db8::/32") else panic("not a prefix")
  expect condition("from self") == :is_own
  expect condition("from B") == :from(:network(1))
  expect condition("to provider") == :to(:role(:provider))
  expect condition("path is [B ? *]") == :path_is([:network(1), :any_one, :any_run])
  expect condition("path has A") == :path_is([:any_run, :network(0), :any_run])
  expect condition("prefix is 2001:db8::/32") == :prefix_is(block)
  expect condition("prefix within 2001:db8::/32") == :prefix_within(block)
  expect condition("length >= 3") == :compare(:length, :at_least, 3)
  expect condition("preference != 0") == :compare(:preference, :unequal, 0)
}

test "not binds tighter than and, which binds tighter than or" {
  expect condition("tagged a or not tagged b and tagged c")
    == :any_of([:tagged("a"), :all_of([:negated(:tagged("b")), :tagged("c")])])
  expect condition("not (tagged a or\n tagged b)")
    == :negated(:any_of([:tagged("a"), :tagged("b")]))
}

test "mistakes in a clause" {
  expect refusal("if from C then reject") == "9: there's no network called C"
  expect refusal("if from A reject") == "11: expected 'and', 'or' or 'then', but found 'reject'"
  expect refusal("if from A then tag x reject")
    == "22: expected the end of the line, but found 'reject'"
  expect refusal("accept, tag x") == "9: nothing runs after 'accept'"
  expect refusal("prefer 4294967296")
    == "8: expected a number from 0 to 4294967295, but found '4294967296'"
  expect refusal("prepend -1") == "9: expected a number from 0 to 4294967295, but found '-1'"
  expect refusal("if path A") == "9: expected 'is' or 'has', but found 'A'"
  expect refusal("if prefix ::/0") == "11: expected 'is' or 'within', but found '::/0'"
  expect refusal("if length 3")
    == "11: expected a comparison (<, <=, ==, !=, >= or >), but found '3'"
  expect refusal("if path is []") == "13: expected a network, '?' or '*', but found ']'"
  expect refusal("if path is [A") == "14: expected ']', but found the end of the line"
  expect refusal("if prefix is 10.1.0.0/8")
    == "14: 10.1.0.0/8 isn't a prefix. Did you mean 10.0.0.0/8?"
  expect refusal("if prefix is 10.0.0.1")
    == "14: 10.0.0.1 isn't a prefix. Did you mean 10.0.0.1/32?"
  expect refusal("if prefix is ten")
    == "14: expected a prefix such as 192.0.2.0/24, but found 'ten'"
  expect refusal("if {"(".repeat(5000)}") == "1: this condition is nested too deeply"
}

test "a condition may nest 1,000 deep, counting its innermost test" {
  expect refusal("if {"not ".repeat(999)}from A then reject") == "accepted"
  expect refusal("if {"not ".repeat(1000)}from A then reject")
    == "1: this condition is nested too deeply"
}

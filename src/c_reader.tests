// Reads and runs the C that's printed, so that the tests need no C compiler. It shares no code with
// the program. It refuses whatever C leaves undefined, and anything that depends on precedence.
import scan { Scanner }

type Expression = x | number(u64) | binary(Text, Expression, Expression)

// Each of `values` is assigned to x in turn. They're worked out in an unsigned type of `bits` bits.
pub type Function { pub readonly name: Text, pub readonly bits: Int, values: List<Expression> }

const name_letters = ascii_set("abcdefghijklmnopqrstuvwxyz0123456789_")
const operator_letters = ascii_set("^|&+-*<>")

// Returns the functions in a header, which may have nothing else but comments and an include.
pub fn functions(header: Str) -> List<Function> {
  var code = scan.new(header, scan.Comments { line: "//" }), found = List<Function>()
  _ = code.eat_token("#include <stdint.h>")
  while code.skip_to_token() is not none { found.push(read_function(edit code)) }
  found
}

fn read_function(edit code: Scanner) -> Function {
  code.expect_token("static inline ")
  bits = if code.eat_token("uint32_t ") {
    32
  } else {
    code.expect_token("uint64_t ")
    64
  }

  name: Text = code.eat_word(name_letters)
  code.expect_token("(uint{bits}_t x) \{")

  var values = List<Expression>()
  while not code.eat_token("return x;") {
    code.expect_token("x")
    operator: Text = code.eat_word(operator_letters)
    if not code.eat("=") { fail code.error("expected an assignment") }
    value = read_expression(edit code)
    code.expect_token(";")
    values.push(if operator.is_empty() { value } else { :binary(operator, :x, value) })
  }

  code.expect_token("}")
  Function { name, bits, values }
}

fn read_expression(edit code: Scanner) -> Expression {
  left = read_operand(edit code)
  operator: Text = code.eat_word(operator_letters)
  if operator.is_empty() { left } else { :binary(operator, left, read_operand(edit code)) }
}

fn read_operand(edit code: Scanner) -> Expression {
  if code.eat_token("(") {
    inner = read_expression(edit code)
    code.expect_token(")")
    return inner
  }

  token = code.eat_word(name_letters)
  if token == "x" { return :x }
  number = if token.strip_prefix("0x")?.strip_suffix("u") is some(digits) {
    from_hex(digits)
  } else if token.starts_with("0") {
    none  // C would read this as octal.
  } else {
    token.to_u64()
  }

  :number(number else fail code.error("expected x or a number"))
}

pub fn from_hex(digits: Str) -> u64? {
  var number: u64 = 0
  for digit in digits.bytes {
    number = (try number.checked_mul(16)) + u64(try digit.to_digit(16))
  }

  if digits.is_empty() { none } else { number }
}

pub fn Function.call(self, argument: u64) -> u64 {
  var x = argument
  for value in @values { x = value.evaluate(x, @bits) }
  x
}

fn Expression.evaluate(self, x: u64, bits: Int) -> u64 {
  largest = u64.max_value() >> (64 - bits)
  match self {
    :x => x
    :number(n) => if n <= largest { n } else { panic("a constant is too wide for its function") }
    :binary(operator, left, right) => {
      (a, b) = (left.evaluate(x, bits), right.evaluate(x, bits))
      largest & match operator {
        "^" => a ^ b
        "|" => a | b
        "&" => a & b
        "+" => a +% b
        "-" => a -% b
        "*" => a *% b
        "<<" if Int(b) < bits => a <<% Int(b)
        ">>" if Int(b) < bits => a >> Int(b)
        else => panic("an operation is unknown or undefined")
      }
    }
  }
}

// Prices each statement by the operators in it.
pub fn Function.cost(self, shift: Int, rotate: Int, multiply: Int) -> Int {
  @values.sum(value => if value.has("*") {
    multiply
  } else if value.has("|") {
    rotate
  } else {
    shift
  })
}

fn Expression.has(self, wanted: Str) -> Bool {
  self is :binary(operator, left, right)
    and (operator == wanted or left.has(wanted) or right.has(wanted))
}

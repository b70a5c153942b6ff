import json
import salvage
import ./helpers { salvaged, tree }

test "anything accepts every value" (sample: json.Sample) {
  expect salvage.anything().salvage(sample.tree()).document == sample.tree()
}

test "a value of another type is refused, and never converted" {
  expect salvaged(salvage.bool(), "false") == "false"
  expect salvaged(salvage.bool(), each("0", `"true"`, "null"))
    == "refused: it must be true or false"
  expect salvaged(salvage.text(), each("1", "[]")) == "refused: it must be a string"
}

test "an integer has to be written as one, and fit in an Int" {
  source = each("1.0", "1e2", `"1"`, `"9007199254740993"`, "9223372036854775808")
  expect salvaged(salvage.int(), source) == "refused: it must be an integer"
  expect salvaged(salvage.int(), "-9223372036854775808") == "-9223372036854775808"
}

test "a range includes both of its ends" {
  expect salvaged(salvage.int(1, 3), "1") == "1" and salvaged(salvage.int(1, 3), "3") == "3"
  expect salvaged(salvage.int(1, 3), each("0", "4")) == "refused: it must be an integer from 1 to 3"
  expect salvaged(salvage.int(min: 0), "-1") == "refused: it must be an integer of at least 0"
  expect salvaged(salvage.number(0.5, 2.0), "0.5") == "0.5"
  expect salvaged(salvage.number(0.5, 2.0), "2") == "2"
  expect salvaged(salvage.number(0.5, 2.0), "0.49") == "refused: it must be a number from 0.5 to 2"
  expect salvaged(salvage.number(max: 2.0), "2.01") == "refused: it must be a number of at most 2"
}

test "a number keeps its spelling, and has to fit in a float" {
  expect salvaged(salvage.number(), "1.50E+3") == "1.50E+3"
  expect salvaged(salvage.number(), "1e999") == "refused: it must be a number"
}

test "a string's length is in characters" {
  expect salvaged(salvage.text(1, 2), `"é😀"`) == `"é😀"`
  expect salvaged(salvage.text(1, 2), each(`""`, `"abc"`))
    == "refused: it must be a string with a length from 1 to 2"
}

test "one_of accepts just its choices" {
  theme = salvage.one_of(["light", "dark"])
  expect salvaged(theme, `"dark"`) == `"dark"`
  expect salvaged(theme, each(`"Dark"`, "1")) == `refused: it must be one of "light", "dark"`
}

test "a description names at most ten choices" {
  letters = "a b c d e f g h i j k".words().list()
  ten = `refused: it must be one of "a", "b", "c", "d", "e", "f", "g", "h", "i", "j"`
  expect salvaged(salvage.one_of(letters[..10]), "1") == ten
  expect salvaged(salvage.one_of(letters), "1") == "{ten} or 1 more"
  expect salvaged(salvage.one_of(letters), `"k"`) == `"k"`
}

test "a mistake in a schema reads as a sentence" {
  expect "{salvage.BadSchema.invalid_fallback("0")}"
    == "the fallback 0 doesn't satisfy its own schema"
  expect "{salvage.BadSchema.repeated_name("a")}" == `the name "a" is listed twice`
  expect "{salvage.BadSchema.not_a_record("a")}" == `the case "a" isn't a record`
}

test "a refusal reads as a sentence" {
  message = "{salvage.bool().salvage(tree("1")).document.json()}" catch refusal { "{refusal}" }
  expect message == "can't salvage the document: it must be true or false"
}

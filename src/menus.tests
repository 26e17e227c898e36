fn describe(options: [Option]) -> Text {
  options.map(option => "{option.key}={option.label}").join("; ")
}

fn in_line(line: Str) -> Text { describe(options_in_line(line)) }
fn in_question(question: Str) -> Text { describe(options_in_question(question)) }

test "each way to mark a key" {
  line = each("7) Cod", " 7. Cod", "[ 7] Cod", "(7) Cod", "7: Cod", "7 - Cod", "7=Cod", "7   Cod")
  expect in_line(line) == "7=Cod"
}

expect in_line("1)  Cod      13) Blue ling") == "1=Cod; 13=Blue ling"
expect in_line("│ a. Þorskur │ b. Ýsa │") == "a=Þorskur; b=Ýsa"
expect in_line("1) Cod 2) Ling 3) Tusk") == "1=Cod; 2=Ling; 3=Tusk"
expect in_line("1) Small (under 2) only") == "1=Small (under 2) only"
expect in_line("1) Cod    (12)    2) Ling    40 kg") == "1=Cod; 2=Ling"
expect in_line("1) Cod    12    2) Ling    40") == "1=Cod; 2=Ling"
expect in_line("1) Cod    12  kg    2) Ling    (4)  kg") == "1=Cod; 2=Ling"
expect in_line("1) Cod [  7]   2) Ling (total   2)") == "1=Cod [ 7]; 2=Ling (total 2)"
expect in_line("1) Cod (total 2) 2) Ling") == "1=Cod (total 2); 2=Ling"
expect in_line("7   Cod   8   Ling") == "7=Cod; 8=Ling"
expect in_line("7   Cod   12   8   Ling   40") == "7=Cod; 8=Ling"
expect in_line("7   All   8   10") == "7=All; 8=10"
expect in_line("1)  10    2)  20") == "1=10; 2=20"
expect in_line("HAD - Haddock") == "HAD=Haddock"
expect in_line("HAD  -  Haddock") == "HAD=Haddock"
expect in_line("[A]dd fish  [Q]uit") == "A=Add fish; Q=Quit"

test "an option's further columns run up to the next option" {
  line = each(
    "1) Cod   gutted   12   [A]   2) Cod   whole",
    "1) Cod | gutted | 12 | [A] | 2) Cod | whole",
  )
  expect options_in_line(line).map(option => option.columns.join(",")) == ["gutted,12,[A]", "whole"]
}

expect options_in_line("1) Cod   gutted 2) Cod   whole").map(option => option.columns.join(","))
  == ["gutted", "whole"]

test "prose has no options" {
  expect in_line(each("", "GPS: lost", "12 fish logged", "3.4 kg", "04:15  Haul 2", "17")) == ""
}

expect in_question("Save? [y/N]") == "y=y; N=N"
expect in_question("Grade (A, B, C) [A]:") == "A=A; B=B; C=C"
expect in_question("State (gutted|whole):") == "gutted=gutted; whole=whole"
expect in_question("Size (1=large, 2=small):") == "1=large; 2=small"
expect in_question("(K)eep or (r)elease?") == "K=Keep; r=release"

test "a remark isn't a list of options" {
  expect in_question(each("Weight (kg):", "Weight (kg, gutted):", "Depth (m) [40]:")) == ""
}

test "any text can be read" (text: Text) {
  expect (options_in_line(text) + options_in_question(text)).all(option => option.key != "")
}

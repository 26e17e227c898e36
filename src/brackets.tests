expect without_asides("Weight (kg) now [3.4]:") == "Weight now :"

// Saved topics and names depend on how each walk differs here.
const nested = "a (b [c] d) e"

expect asides(nested) == ["c"] and without_asides(nested) == "a d e"
expect without_innermost(nested, _ => true) == "a (b d) e"
expect outside(nested).words().list() == ["a", "e"]
expect extract_parts(nested, part => some(part.size)) == ("a e", [1, 3])
expect extract_parts(nested, part => if part.size > 1 { copy part } else { none }).1 == ["b [c] d"]

import ./number { n }
import ./references { found }

const used = Set.of("4 4.2 A A.1 A.1a Aa Aa.1 B C G.1".words().map(each => n(each)))

fn in_document(text: Str) -> Text { found(text, used, :document) }

test "A.1 is a reference as 4.1 is" {
  expect in_document("A.1, (B.2.1), _Aa.1_, SRD-A.2, Para.C.1 and G.1.")
    == "A.1, B.2.1, Aa.1, A.2, C.1, G.1"
  expect in_document("A.1b, A.1B, A.1(1)-(3), A.1(A)-(C), A.0") == "A.1, A.1, A.1, A.1, A.0"
  expect in_document("A.1A, AA.1, AA.1B, APPENDIX AA") == "A.1a, Aa.1, Aa.1, Aa"
  expect in_document("A.1-3; B.2 to A.1; 4.2 - A.1")
    == "A.1 through A.3, A.1 through B.2, 4.2 through A.1"
  expect in_document("Table A.1, Figure B.1.2") == ""
}

test "Appendix A is a reference as section 4 is" {
  expect in_document("Appendix A. APPENDIX\nB, see appendix Aa; Appendix Cb") == "A, B, Aa, C"
  expect in_document("appendices A, Aa, and B and/or C") == "A, Aa, B, C"
  expect in_document("appendices **A**-**Aa**, **B** to **C**") == "A through Aa, B through C"
  expect in_document("A.1 thru C; section 4 to Appendix B") == "A.1 through C, 4 through B"
  expect in_document("4.2 and Appendix A through B.1") == "4.2, A through B.1"
}

test "any other letter is only a word" {
  expect in_document("A bolt, see A, Section A-A, Class B through C, appendix a, Appendix Aé") == ""
  expect in_document("THE APPENDIX AS SHOWN, APPENDIX AND, Appendix Applicability, Appendix A1")
    == ""
  expect in_document("4.2 Class A loads through 4.4") == "4.2 through 4.4"
  expect in_document("A.1 Response to A-frames through A.3") == "A.1 through A.3"
  expect in_document("Per A.1, meet B-4.2 through B-4.4") == "A.1, 4.2 through 4.4"
  expect in_document("ROUTE PER 4.2 THROUGH A GROMMET") == "4.2"
  expect in_document("- The forms of Appendix C\n- A test log") == "C"
}

test "Appendix is no cue for digits" {
  expect in_document("Appendix 4; Appendix A, 3 times; apply Appendix B to **5** parts") == "A, B"
}

test "an appendix that was never used is no reference, but may be one end of a range" {
  expect in_document("Appendix X, X.1, appendices X to Z, DATA.1") == ""
  expect in_document("X.1.2, Para.1.2, Art.1.2, R.4.2 through R.4.4")
    == "1.2, 1.2, 1.2, 4.2 through 4.4"
  expect in_document("4.2 Loads of Appendix X through 4.4") == "4.2 through 4.4"
  expect in_document("appendices X, A and Y") == "A"
  expect in_document("appendices A through F; A.1 to F.4") == "A through F, A.1 through F.4"
}

test "an outline has no appendices to cite" {
  expect found("Appendix A, A.1, A.1.2", used, :outline) == "1.2"
}

// # is section 7 or appendix B, and @ is its number.
const scraps: List<Text> = [
  "4.2", "#", "@.1", "@.3", "Loads", "\n", "through", "to", "up", "and", "including", "-", ".", ",",
  "see", "between", "item", "Table", "**", "(", ")", "(@.1)", "**#**", "@.1(a)", "#.",
]

test "any phrase about an appendix is read as the same phrase about a section" (picks: [u8]) {
  text = picks.map(pick => scraps[pick % scraps.size]).join(" ")
  as_section = in_document(text.replace("#", "section 7").replace("@", "7"))
  expect (text, in_document(text.replace("#", "Appendix B").replace("@", "B")))
    == (text, as_section.replace("7", "B"))
}

// How the Storeroom's list follows from the crates that have been thrown out.
part of saves

proof fn leaving_out_one_more(codes: [Code], before: Set<Code>, after: Set<Code>, code: Code) {
  require every other: Code { after.has(other) == (before.has(other) or other == code) }
  claim leaving_out(codes, after) == leaving_out(codes, before).filter(other => other != code)

  if codes.size > 0 {
    leaving_out_one_more(codes[..codes.size - 1], before, after, code)
  }
}

proof fn leaving_out_keeps_counts(codes: [Code], out: Set<Code>, code: Code) {
  claim leaving_out(codes, out).count(it => it == code)
    == (if out.has(code) { 0 } else { codes.count(it => it == code) })

  if codes.size > 0 { leaving_out_keeps_counts(codes[..codes.size - 1], out, code) }
}

proof fn each_comes_once(codes: Set<Code>, code: Code) {
  claim codes.keys().reversed().count(it => it == code) == (if codes.has(code) { 1 } else { 0 })
}

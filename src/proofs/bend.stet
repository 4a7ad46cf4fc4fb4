part of bend

proof fn inside_is_a_run(sections: [Section], span: Span, from: Int, to: Int) {
  require 0 <= from <= to <= sections.size
  require every i in 0..sections.size {
    (span.first < sections[i].distance < span.last) == (from <= i < to)
  }

  claim sections[from..to] == sections.filter(section => span.first < section.distance < span.last)

  // The filter keeps all of the run, and nothing on either side of it.
  (before, run, after) = (sections[..from], sections[from..to], sections[to..])
  prove sections == before + run + after
  filter_none(before, section => span.first < section.distance < span.last)
  filter_all(run, section => span.first < section.distance < span.last)
  filter_none(after, section => span.first < section.distance < span.last)
}

// The code's cross products give what the claims' dot products do.
proof fn normals_agree(a: Way, b: Way, string: Way) {
  claim a.cross(string).dot(b.cross(string)) == dot_across(a, b, string)
  claim a.dot(b.cross(string)) == determinant(a, b, string)
}

spec fn is_counted(corner: Way, crown: Way, string: Way, behind: Int, beside: Int) -> Bool {
  if dot_across(corner, crown, string) <= 0 {
    dot_across(corner, corner, string) <= behind
  } else {
    determinant(corner, crown, string).abs() <= beside
  }
}

// Whether these come from the farthest corner that's behind the board, and the farthest beside it.
spec fn are_farthest(corners: [Way], crown: Way, string: Way, behind: Int, beside: Int) -> Bool {
  behind >= 0
    and beside >= 0
    and (every corner in corners { is_counted(corner, crown, string, behind, beside) })
    and (behind == 0 or any corner in corners {
      dot_across(corner, crown, string) <= 0 and dot_across(corner, corner, string) == behind
    })
    and (beside == 0 or any corner in corners {
      dot_across(corner, crown, string) > 0 and determinant(corner, crown, string).abs() == beside
    })
}

spec fn is_rounded_root(square: Int, root: Int) -> Bool {
  root >= 0
    and root % 1000 == 0
    and square < (root + 500) * (root + 500)
    and (root == 0 or (root - 500) * (root - 500) <= square)
}

proof fn root_is_wander(
  corners: [Way],
  crown: Way,
  string: Way,
  behind: Int,
  beside: Int,
  from_edge: Int,
  from_face: Int,
  wander: Int,
) {
  require string.z > 0 and corners.size > 0 and are_farthest(corners, crown, string, behind, beside)
  require is_quotient(behind, dot(string, string), from_edge)
  require if beside == 0 {
    from_face == 0
  } else {
    is_quotient(beside * beside, dot_across(crown, crown, string), from_face)
  }

  require is_rounded_root(max(from_edge, from_face), wander)

  claim is_wander(corners, crown, string, wander)

  (over, under) = (wander + 500, wander - 500)
  base = dot_across(crown, crown, string)
  quotient_compares(behind, dot(string, string), from_edge, over * over)
  quotient_compares(behind, dot(string, string), from_edge, under * under)
  if beside > 0 {
    quotient_compares(beside * beside, base, from_face, over * over)
    quotient_compares(beside * beside, base, from_face, under * under)
  }

  prove every corner in corners { is_near_board(corner, crown, string, over) } by {
    counted_is_near(corner, crown, string, behind, beside, over)
  }

  if wander == 0 {
    prove not is_near_board(corners[0], crown, string, under)
  } else if from_edge >= under * under {
    prove behind > 0
    prove any corner in corners { not is_near_board(corner, crown, string, under) }
  } else {
    prove beside > 0
    prove any corner in corners { not is_near_board(corner, crown, string, under) }
  }
}

proof fn counted_is_near(corner: Way, crown: Way, string: Way, behind: Int, beside: Int, gap: Int) {
  require is_counted(corner, crown, string, behind, beside) and gap > 0
  require behind < gap * gap * dot(string, string)
  require beside == 0 or beside * beside < gap * gap * dot_across(crown, crown, string)

  claim is_near_board(corner, crown, string, gap)

  normals_agree(corner, crown, string)
  normals_agree(crown, crown, string)
  if dot_across(corner, crown, string) > 0 {
    only_zero_has_no_length(corner.cross(string), crown.cross(string))
    volume = determinant(corner, crown, string)
    prove volume * volume <= beside * beside
  }
}

spec fn is_quotient(whole: Int, divisor: Int, quotient: Int) -> Bool {
  divisor > 0 and quotient * divisor <= whole < (quotient + 1) * divisor
}

proof fn quotient_compares(whole: Int, divisor: Int, quotient: Int, other: Int) {
  require is_quotient(whole, divisor, quotient)

  claim (quotient < other) == (whole < other * divisor)
}

proof fn only_zero_has_no_length(a: Normal, b: Normal) {
  require a.dot(b) > 0

  claim b.dot(b) > 0
}

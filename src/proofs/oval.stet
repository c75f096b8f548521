// Why a square root finds the ends of an oval's row.
part of oval

proof fn squares_keep_order(a: Int, b: Int) {
  require b >= 0
  claim (square(a) <= square(b)) == (-b <= a <= b)
}

proof fn far_rows_are_empty(across: Int, down: Int, width: Int, height: Int) {
  require width > 0, height > 0, down < -height or down > height
  claim not is_in_ellipse(across, down, width, height)
}

proof fn a_row_reaches(across: Int, down: Int, width: Int, height: Int, root: Int) {
  require height > 0, root >= 0
  require root * root <= width * width * (height * height - down * down) < (root + 1) * (root + 1)
  claim is_in_ellipse(across, down, width, height) == (-(root / height) <= across <= root / height)

  squares_keep_order(across * height, root)
}

proof fn a_row_fits(down: Int, width: Int, height: Int, root: Int) {
  require width > 0, height > 0, root * root <= width * width * (height * height - down * down)
  claim root / height <= width

  squares_keep_order(root, width * height)
}

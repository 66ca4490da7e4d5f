// The lemmas that access.stet's claims need.
part of access

// Reporting on the rows that have the crop is the same as trying to report on every row.
proof fn reports_line_up(rows: [(Text, Private<History>)], crop_id: Str, found: [Report]) {
  spec kept = rows.filter(row => has_crop(row.1, crop_id))

  require found.size == kept.size
  require every i, row in kept { identical(some(found[i]), allowed_report(row.1, crop_id)) }

  claim identical(found, rows.filter_map(row => allowed_report(row.1, crop_id)))

  if rows.last() is some(last) {
    reports_line_up(
      rows[..rows.size - 1],
      crop_id,
      if has_crop(last.1, crop_id) { found[..found.size - 1] } else { found },
    )
  }
}

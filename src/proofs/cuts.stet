// Why a forecast may be cut at its "hour" lines, and each part read after the opening alone. Only
// proofs use it.
import ../forecast { Forecast }
import ../night
import ./script { Script, heading_in, lines_follow_on }
import ./sheet { Section, Sheet }

// Whether the line at `start` begins as no other kind of line does.
pub spec fn is_hour_line(text: [u8], start: Int) -> Bool {
  if not (0 <= start <= text.size) { return false }
  at = text.word_start(start)
  at + 1 < text.size
    and text[at] == 'h'
    and text[at + 1] == 'o'
    and every blank in start..at { text[blank] != '\n' }
}

// Whether a part may begin here: at an "hour" line, or else at the end. The lines begin at `top`.
pub spec fn is_cut(text: [u8], top: Int, at: Int) -> Bool {
  0 <= top <= at <= text.size
    and (at == text.size or (is_hour_line(text, at) and (at == top or text[at - 1] == '\n')))
}

// Whether the script is that of the lines up to `end`, where the first hour begins.
pub spec fn is_opening(script: Script, text: [u8], top: Int, end: Int) -> Bool {
  is_cut(text, top, end)
    and not script.sheet.has_hours()
    and identical(script, Script {}.after_lines(text[top..end]).closed())
}

// Each part runs from one of the `bounds` to the next.
pub proof fn parts_add_up(
  text: [u8],
  top: Int,
  bounds: [Size],
  opening: Script,
  parts: [Forecast],
  whole: Forecast,
) {
  require parts.size >= 1, bounds.size == parts.size + 1, bounds[parts.size] == text.size
  require is_opening(opening, text, top, bounds[0]),
    are_read_from(text, top, bounds, opening, parts),
    whole.joins(parts)
  claim Script {}.after_lines(text[top..]).is_told_by(whole)

  first_parts_add_up(text, top, bounds, opening, parts, whole, parts.size)
}

pub spec fn are_read_from(
  text: [u8],
  top: Int,
  bounds: [Size],
  opening: Script,
  parts: [Forecast],
) -> Bool {
  bounds.size == parts.size + 1 and every k, part in parts {
    is_cut(text, top, bounds[k])
      and is_cut(text, top, bounds[k + 1])
      and bounds[k] <= bounds[k + 1]
      and opening.after_lines(text[bounds[k]..bounds[k + 1]]).is_told_by(part)
  }
}

// Whether `whole` has what `part` has, and otherwise the hours in `before`.
spec fn is_in_step(
  whole: Script,
  part: Script,
  before: SpecMap<Int, Section>,
  columns: Int,
) -> Bool {
  part.sheet.current is not none
    and identical(whole.sheet, Sheet { ..part.sheet, earlier: whole.sheet.earlier })
    and (every n in 0..night.hours {
      identical(whole.sheet.earlier.get(n), part.sheet.earlier.get(n) else before.get(n))
    })
    and if part.is_as_wide_as(columns) { whole.is_as_wide_as(columns) }
}

proof fn lines_keep_them_in_step(
  whole: Script,
  part: Script,
  before: SpecMap<Int, Section>,
  columns: Int,
  text: [u8],
) {
  require is_in_step(whole, part, before, columns)
  claim is_in_step(whole.after_lines(text), part.after_lines(text), before, columns)
  claim identical(part.after_lines(text).sheet.all_night, part.sheet.all_night)
  decreases text.size

  if text.size > 0 {
    end = text.find_or_end('\n')
    line = text[..end]
    lines_keep_them_in_step(
      whole.after_line(line),
      part.after_line(line),
      before,
      columns,
      text[min(end + 1, text.size)..],
    )
  }
}

proof fn an_hour_line_starts_an_hour(script: Script, text: [u8]) {
  require is_hour_line(text, 0)
  claim {
    line = text[..text.find_or_end('\n')]
    identical(script.after_line(line), Script {
      ..script,
      sheet: script.sheet.end_grid().start_hour(heading_in(line.cut('#').0.trim())),
    })
  }
}

// Whether the script so far has the opening's all-night grids, and the hours of `count` parts.
spec fn has_parts(
  script: Script,
  opening: Script,
  whole: Forecast,
  parts: [Forecast],
  count: Int,
) -> Bool {
  require 0 <= count <= parts.size

  identical(script.sheet.ended().all_night, opening.sheet.all_night)
    and (if count == 0 {
      script.widths == opening.widths
    } else {
      script.is_as_wide_as(whole.columns)
    })
    and every n in 0..night.hours {
      if script.sheet.ended().earlier.get(n) is some(section) {
        whole.hours[n] is some(hour)
          and section.is_told_by(hour, opening.sheet.all_night, whole.columns * whole.rows)
      } else {
        every k in 0..count { parts[k].hours[n] is none }
      }
    }
}

proof fn one_more_part(
  script: Script,
  opening: Script,
  whole: Forecast,
  parts: [Forecast],
  count: Int,
  text: [u8],
) {
  require 0 <= count < parts.size,
    has_parts(script, opening, whole, parts, count),
    whole.joins(parts)
  require not opening.sheet.has_hours(), opening.sheet.open is none, opening.sheet.readings == []
  require text.size == 0 or is_hour_line(text, 0),
    opening.after_lines(text).is_told_by(parts[count])
  claim has_parts(script.after_lines(text), opening, whole, parts, count + 1)

  if text.size > 0 {
    end = text.find_or_end('\n')
    (line, rest) = (text[..end], text[min(end + 1, text.size)..])
    an_hour_line_starts_an_hour(script, text)
    an_hour_line_starts_an_hour(opening, text)
    before = script.sheet.ended().earlier
    lines_keep_them_in_step(
      script.after_line(line),
      opening.after_line(line),
      before,
      whole.columns,
      rest,
    )
    (all, part) = (script.after_lines(text).sheet.ended(), opening.after_lines(text).sheet.ended())
    prove identical(all.all_night, opening.sheet.all_night)
      and identical(part.all_night, opening.sheet.all_night)
    prove every n in 0..night.hours {
      identical(all.earlier.get(n), part.earlier.get(n) else before.get(n))
    }
  }
}

proof fn first_parts_add_up(
  text: [u8],
  top: Int,
  bounds: [Size],
  opening: Script,
  parts: [Forecast],
  whole: Forecast,
  count: Int,
) {
  require 0 <= count <= parts.size, are_read_from(text, top, bounds, opening, parts)
  require is_opening(opening, text, top, bounds[0]), whole.joins(parts)
  claim top <= bounds[count] <= text.size
    and has_parts(Script {}.after_lines(text[top..bounds[count]]), opening, whole, parts, count)
  decreases count

  if count > 0 {
    (start, end) = (bounds[count - 1], bounds[count])
    first_parts_add_up(text, top, bounds, opening, parts, whole, count - 1)
    lines_follow_on(Script {}, text, top, start, end)
    one_more_part(
      Script {}.after_lines(text[top..start]),
      opening,
      whole,
      parts,
      count - 1,
      text[start..end],
    )
  }
}

pub proof fn an_hour_line_is_in_the_text(text: [u8], start: Int, piece: [u8], at: Int) {
  require 0 <= start,
    start + piece.size <= text.size,
    piece == text[start..start + piece.size],
    is_hour_line(piece, at)
  claim is_hour_line(text, start + at)
}

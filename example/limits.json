{
  "en": {
    "no_break_after": ["a", "an", "the", "to", "of", "in", "on", "at", "for", "with", "and", "my", "your", "our", "Mr.", "Mrs."],
    "no_break_before": [],
    "ages": {
      "4-6": {
        "characters_per_second": 10,
        "characters_per_line": 30,
        "max_lines": 2,
        "min_duration_ms": 1200,
        "max_duration_ms": 7000,
        "max_lead_ms": 250,
        "max_uncaptioned_ms": 500,
        "max_linger_ms": 1000,
        "min_gap_frames": 2,
        "cut_margin_frames": 8
      },
      "7-9": {
        "characters_per_second": 13,
        "characters_per_line": 37,
        "max_lines": 2,
        "min_duration_ms": 1000,
        "max_duration_ms": 7000,
        "max_lead_ms": 250,
        "max_uncaptioned_ms": 500,
        "max_linger_ms": 1000,
        "min_gap_frames": 2,
        "cut_margin_frames": 8
      }
    }
  },
  "yo": {
    "no_break_after": ["àwọn", "sí", "ní", "fún", "pẹ̀lú", "àti", "ti", "kò"],
    "no_break_before": ["náà", "yìí", "mi", "wa"],
    "ages": {
      "4-6": {
        "characters_per_second": 9,
        "characters_per_line": 30,
        "max_lines": 2,
        "min_duration_ms": 1200,
        "max_duration_ms": 7000,
        "max_lead_ms": 250,
        "max_uncaptioned_ms": 500,
        "max_linger_ms": 1000,
        "min_gap_frames": 2,
        "cut_margin_frames": 8
      },
      "7-9": {
        "characters_per_second": 12,
        "characters_per_line": 37,
        "max_lines": 2,
        "min_duration_ms": 1000,
        "max_duration_ms": 7000,
        "max_lead_ms": 250,
        "max_uncaptioned_ms": 500,
        "max_linger_ms": 1000,
        "min_gap_frames": 2,
        "cut_margin_frames": 8
      }
    }
  },
  "ha": {
    "no_break_after": ["a", "da", "ga", "zuwa", "cikin", "ya", "ta", "sun", "za"],
    "no_break_before": ["ne", "ce", "ba"],
    "ages": {
      "4-6": {
        "characters_per_second": 10,
        "characters_per_line": 30,
        "max_lines": 2,
        "min_duration_ms": 1200,
        "max_duration_ms": 7000,
        "max_lead_ms": 250,
        "max_uncaptioned_ms": 500,
        "max_linger_ms": 1000,
        "min_gap_frames": 2,
        "cut_margin_frames": 8
      },
      "7-9": {
        "characters_per_second": 12.5,
        "characters_per_line": 37,
        "max_lines": 2,
        "min_duration_ms": 1000,
        "max_duration_ms": 7000,
        "max_lead_ms": 250,
        "max_uncaptioned_ms": 500,
        "max_linger_ms": 1000,
        "min_gap_frames": 2,
        "cut_margin_frames": 8
      }
    }
  }
}

// Judging a color.
import shading { Rgb }
import test_tabs { TestColor }

// How light it looks, from 0 to 1, by WCAG's weights.
pub fn luminance(color: Rgb) -> F32 { 0.2126 * color.r + 0.7152 * color.g + 0.0722 * color.b }

// A bull's coat.
pub fn is_brown(color: TestColor) -> Bool { color.b + 15 < color.r < 140 }

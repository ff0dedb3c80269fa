// What the scripts need to know about tunes, to write saves for them.

// The number of the tune for the day that was this many days ago, such as 20270108.
export function dayNumber(daysAgo) {
  const day = new Date();
  day.setDate(day.getDate() - daysAgo);
  return day.getFullYear() * 10_000 + (day.getMonth() + 1) * 100 + day.getDate();
}

// A word for each note alone.
export const wordFor = { A: "a", B: "by", C: "cry", D: "do", E: "he", F: "of", G: "go" };

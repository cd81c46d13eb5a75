#!/bin/sh
# Runs the built program, $PROGRAM, on a very large questionnaire and on very long text.
set -eu

expect_summary() {
  head -n 1 out | grep -qF -- "$1" || { echo "expected '$1', but got: $(head -n 1 out)"; exit 1; }
}

# 2,000 questions that differ in few words. The copy drops the first of each section, so the rest
# are renumbered, and softens the last.
awk 'BEGIN {
  for (s = 1; s <= 100; s++) {
    print s ". Area " s > "original"
    print "    " s ". Area " s > "copy"
    for (q = 1; q <= 20; q++) {
      n = 20 * s + q
      text = "review control " n " of standard " (n + 5000) " every year?"
      print "  " s "." q " Do you " text "\n  Answer:" > "original"
      if (q == 1) continue
      print s "." (q - 1) " Do you " (q == 20 ? "usually " : "") text > "copy"
      print "Answer:\n1. reply" n "\n2. More" > "copy"
    }
  }
}'
"$PROGRAM" original copy > out
expect_summary '1900 of 2000 answered, 100 reworded, 0 moved, 100 removed, 0 to place, 0 left over'
test "$(grep -o 'reply[0-9]*' out | sort | uniq -u | wc -l)" -eq 1900

# A section with pages of terms, and an answer of 50,000 lines.
awk 'BEGIN {
  print "1. Insured?\nAnswer:\n2. Terms" > "original"
  print "1. Insured?\nAnswer:" > "copy"
  for (n = 0; n < 50000; n++) print "reply" n " of many" > "copy"
  print "\n2. Terms" > "copy"
  for (n = 0; n < 300; n++) {
    print "The supplier must keep clause " n " at all times." > "original"
    print "The supplier " (n == 150 ? "may" : "must") " keep clause " n " at all times." > "copy"
  }
}'
"$PROGRAM" original copy > out
expect_summary '1 of 1 answered, 1 reworded, 0 moved, 0 removed, 0 to place, 0 left over'
test "$(grep -o 'reply[0-9]*' out | sort | uniq -u | wc -l)" -eq 50000
"$PROGRAM" original copy --csv > sheet 2> err
test "$(grep -o 'reply[0-9]*' sheet | sort | uniq -u | wc -l)" -eq 50000

# 2,000 questions with no markers. One copy softens them all, and the other has lost its numbers.
awk 'BEGIN {
  for (s = 1; s <= 100; s++) {
    print s ". Area " s > "original"
    print s ". Area " s > "softened"
    print "Area " s > "unnumbered"
    for (q = 1; q <= 20; q++) {
      n = 20 * s + q
      text = "control " n " of standard " (n + 5000) " every year."
      print s "." q " Review " text "\nAnswer:" > "original"
      print s "." q " Usually review " text "\nreply" n > "softened"
      print "Review " text "\nreply" n > "unnumbered"
    }
  }
}'
"$PROGRAM" original softened > out
expect_summary '2000 of 2000 answered, 2000 reworded, 0 moved, 0 removed, 0 to place, 0 left over'
"$PROGRAM" original unnumbered > out
expect_summary '2000 of 2000 answered, 0 reworded, 0 moved, 0 removed, 0 to place, 0 left over'
test "$(grep -o 'reply[0-9]*' out | sort | uniq -u | wc -l)" -eq 2000

# 2,000 questions with tags and hints. The copy softens each of those, and then answers every
# question again in other words.
awk 'BEGIN {
  for (s = 1; s <= 200; s++) {
    if (s <= 100) print s ". Area " s > "original"
    print s (s <= 100 ? ". Area " s : ". Other") > "copy"
    for (q = 1; q <= 20; q++) {
      n = 20 * (s % 100) + q
      text = "review control " n " of standard " (n + 5000) "?"
      if (s <= 100) {
        print s "." q " [Must] Do you " text "\nAnswer: Within 4 hours" > "original"
        print s "." q " [May] Do you " text "\nAnswer: Within 48 hours" > "copy"
      } else {
        print s "." q " Do you ever " text "\nAnswer: reply" n > "copy"
      }
    }
  }
}'
"$PROGRAM" original copy > out
expect_summary '2000 reworded, 0 moved, 0 removed, 0 to place, 2100 left over, 2000 with a hint not kept'
test "$(grep -c '! repeated: ' out)" -eq 2000
test "$(grep -c '^! repeats .*REWORDED' out)" -eq 2000
test "$(grep -o 'reply[0-9]*' out | sort | uniq -u | wc -l)" -eq 2000

# The same as a sheet, in which each repeat is directly below its item.
"$PROGRAM" original copy --csv > sheet 2> err
grep '^copy: ' err > out  # A development build prints its own notes there too.
expect_summary '2000 reworded, 0 moved, 0 removed, 0 to place, 2100 left over, 2000 with a hint not kept'
test "$(grep -c '"1","check"' sheet)" -eq 2000
test "$(grep -c '"1","leftover"' sheet)" -eq 2100
test "$(grep -o '^"[0-9][0-9]*"' sheet | uniq -d | wc -l)" -eq 2000
test "$(grep -o 'reply[0-9]*' sheet | sort | uniq -u | wc -l)" -eq 2000

# 2,000 answers that are typed after their questions. A tenth of those are softened, and another
# tenth have a list with a question and an answer of its own.
awk 'BEGIN {
  for (s = 1; s <= 100; s++) {
    print s ". Area " s > "original"
    print s ". Area " s > "copy"
    for (q = 1; q <= 20; q++) {
      n = 20 * s + q
      text = "review control " n " of standard " (n + 5000) "?"
      print s "." q " Do you " text "\nAnswer:" > "original"
      print s "." q " Do you " (q % 10 == 0 ? "usually " : "") text " reply" n > "copy"
      if (q % 10 == 2) print "1. Is it safe? Yes" > "copy"
      if (q % 2 == 1) print "Answer:" > "copy"
    }
  }
}'
"$PROGRAM" original copy > out
expect_summary '2000 of 2000 answered, 200 reworded, 0 moved, 0 removed, 0 to place, 0 left over'
test "$(grep -o '> reply[0-9]*' out | sort | uniq -u | wc -l)" -eq 2000
test "$(grep -cF '> 1. Is it safe? Yes' out)" -eq 200

# 2,000 questions with a date on a line of its own. The copy changes each date, answers with an
# address that has the next section's number, and softens the titles.
awk 'BEGIN {
  for (s = 1; s <= 100; s++) {
    print s ". Area " s > "original"
    print s ". Area " s " (head office and UK branches only)" > "copy"
    for (q = 1; q <= 20; q++) {
      n = 20 * s + q
      print s "." q " Deliver lot " n " by:\n14 March 2027\nAnswer:" > "original"
      print s "." q " Deliver lot " n " by:\n31 March 2027\nAnswer: reply" n "." > "copy"
      print (s + 1) " High Street" > "copy"
    }
  }
  for (n = 0; n < 50000; n++) print (n % 90) ".5 units sold" > "copy"
}'
"$PROGRAM" original copy > out
expect_summary '2000 of 2000 answered, 2100 reworded, 0 moved, 0 removed, 0 to place, 0 left over'
test "$(grep -c '> [0-9]* High Street' out)" -eq 2000

# 2,000 questions in 20 sections, each with a question above its parts A to Y. The copy softens each
# part's title, and answers with Roman lists.
awk 'BEGIN {
  for (s = 1; s <= 20; s++) {
    print "Section " s " Area " s > "original"
    print "Section " s " Area " s > "copy"
    for (q = 0; q < 100; q++) {
      n++
      if (q % 4 == 1) {
        title = sprintf("Part %c Topic %d", 65 + int(q / 4), n)
        print title > "original"
        print title " (UK only)" > "copy"
      }
      text = n ". Do you review control " n " of standard " (n + 5000) "?\nAnswer:"
      print text > "original"
      print text "\nI. Fire\nII. Theft" > "copy"
    }
  }
}'
"$PROGRAM" original copy > out
expect_summary '2000 of 2000 answered, 500 reworded, 0 moved, 0 removed, 0 to place, 0 left over'
test "$(grep -c '! inside reworded Part' out)" -eq 1980
test "$(grep -c '> II. Theft' out)" -eq 2000

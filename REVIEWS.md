# Reviews

Bugs 1 to 5 below have been fixed, and the button no longer takes the first of two rivals. Bug 6 and
the other points stand, and README.md has them among its limits.

## 2027-01-09, of c996c3f

I read the code and its claims, and tried the page in page tests and as built, in Chromium. Three
bugs follow, worst first. A slash parts an extract's lines, and a household is saved at Hóll with
the table's own guesses.

These held: both refusals and their passages, "same name" as a reason, a split that takes a child's
merger with it, Undo and Redo of a press, double clicks on Unmerge and Remove, invalid years, a copy
that's cut short, and replacing the farm and getting it back. Forty yearly households with two
brothers called Jón merged rightly (3,900 strong matches in 3 s). An extract of 130 KB took 3 s to
paste, 5 s to mark and 7 s to correct.

### 1. A tab whose save has failed erases what another tab saved, without a word

**Input.** Have the browser's storage nearly full (I left room for 3,000 characters), and the farm
open in tabs A and B.

1. In A, paste an extract that's too long to fit. A says that its latest work isn't saved.
2. In B, paste a short one, "Guðrún Pálsdóttir". It's saved, and a third tab shows it.
3. In A, press Undo.

In a page test, put `set_storage_full(true)` and `set_storage_full(false)` around step 1. There,
pasting another extract in step 3 does the same as Undo.

**Right answer.** B's extract survives, or she's asked first. README.md says "A tab that has missed
another's work refuses your next change, and catches up", and that another tab's change ends Undo.

**What it did.** A saved over B's work. The extract vanished from storage and from B, whose Undo was
then disabled, and a reload didn't bring it back. Neither tab showed a message, and A's warning went
away. Everything that B had saved since step 1 is lost for good.

### 2. A correction that puts back a skipped line gives one sister's mark to the other

**Input.** Save this household for 1835:

    Jón Einarsson, bóndi, 40 / Gudrun Jónsdóttir, dóttir hans, 10 / Pall Jónsson, sonur hans, 8

With Correct this extract, add the line that was skipped, and mend the two spellings:

    Jón Einarsson, bóndi, 40 / Þóra Jónsdóttir, dóttir hans, 12 / Guðrún Jónsdóttir, dóttir hans, 10 / Páll Jónsson, sonur hans, 8

**Right answer.** Guðrún's mark stays on Guðrún, whose line is still there, or else the page refuses
or asks. README.md says "Correcting an extract keeps its marks on their words". Its limit is for
namesakes whose words occur as often as before, and these two aren't namesakes.

**What it did.** It saved at once. Guðrún's mark went to the new line and was renamed Þóra
Jónsdóttir, with Guðrún's age of 10, her tie and her mergers. Guðrún was left unmarked. Where she had
been merged with the Guðrún of 1840, her story quoted "Þóra Jónsdóttir, dóttir hans, 12" as her
source for "Aged 10", with no warning.

Two people who share a given name fare the same. Correcting a marked "Guðrún Jónsd., dóttir hans, 10"
to "Guðrún Pálsdóttir, dóttir hans, 12 / Guðrún Jónsdóttir, dóttir hans, 11" gave the mark to Guðrún
Pálsdóttir.

### 3. A son Kristinn counts as "a daughter called Kristín", and the button merges on that

**Input.** Save two households, and open Matches.

    1835: Jón Einarsson, bóndi, 40 / Kristín Jónsdóttir, dóttir hans, 10
    1840: Jón Einarsson, bóndi, 45 / Kristinn Jónsson, sonur hans, 3

**Right answer.** A Fair match on the births and the farm, and no button, as when the son is Páll. A
daughter and a son with different names are no clue, and a merger's grounds have to be true.

**What it did.** The card said "Each has a daughter called Kristín Jónsdóttir", though the Jón of
1840 has no daughter. That made it a Strong match. "Merge 1 strong match" merged the two, and the
life story gives that sentence as a ground. Guðný and Guðni do the same.

The sentence is also false for daughters Anna María and Anna Sigríður Jónsdóttir: "Each has a
daughter called Anna María Jónsdóttir." README.md lets those two count as a clue, but only one Jón
has a daughter of that name.

### For the owner to decide

I saw each of these. They're documented or could be meant, but can hurt.

- **The button can make one person of a Doubtful pair,** by way of others, with no reason asked. Save
  a Jón Einarsson aged 40, 43, 46 and 49 in 1835, 1840, 1845 and 1850, each with "Guðrún Pálsdóttir,
  kona hans". The first and last are Doubtful, and one press joins all four. His story then warns of
  the births.
- **Of two rival Strong matches it takes the first,** even where the other's year of birth agrees
  exactly and the first's is two years out.
- **It overrides two of her own decisions.** It merges a mention that she has counted as a person of
  their own, and a pair that she has just unmerged is on offer again for the next press.
- **Deleting one census can undo a whole life.** In the ticket's five censuses, all of a press's
  mergers hang on 1835. Deleting that extract takes People from 2 to 0. The warning says that its
  mergers go, but not that the other four years come apart.
- **Deleting an extract can drop a decision to keep two people apart,** though both are still in the
  records. Keep a Jón of 1835 and 1840 apart from one of 1845, and delete 1835. The two are a match
  again, and the warning doesn't mention it.
- **Correcting an age in the text leaves the marked age.** The story then has "Aged 40" above the
  passage "Jón Einarsson, bóndi, 60", with no warning.
- **Two Jóns who change places in a correction exchange marks unasked,** as in "Vottar: Jón á Hóli og
  / Jón á Nesi" with the farms swapped.
- **Hóll and Höll count as one farm,** in clues and in the story.
- **Some wrong guesses are ready to save.** "Einar, son of Jón's wife" makes Jón his father. In a
  household, "f. 12.3.1830" gives the age 12, "1/2 árs" gives 1, and a bare "Kristinn" is Kristín,
  female. A tab or a no-break space before a patronymic leaves it out of the name.

## 2027-01-09, second review, of 0db75d7

The code is as it was, so the three bugs above still stand. I looked where that review didn't: at
the doubts, names that are given by hand, what's copied and printed, the keyboard, and taking people
apart in a large archive. I saw all that follows in the built page, in Chromium. Slashes and
households are as above.

These held: Ctrl+Z in a dialog, Enter held down on the button, double clicks on Mark as a mention
and Link them, and a loop that only a second merger closes. Text with emoji, tabs, control characters
and decomposed accents came back unchanged from a saved copy. With 2,400 mentions and 2,320 mergers,
a split, an unmerge, a deletion and the download each took under a second. In tests, drawn text put
through a table, a correction and a story gave no panic, and nor did 1,500 random steps.

### 4. Two people who lived 198 years apart are a Strong match, and the button merges them

**Input.** Save this household for 1703 and again for 1901. Only the children have ages.

    Jón Jónsson, bóndi / Guðrún Jónsdóttir, kona hans / Jón Jónsson, sonur þeirra, 10 / Guðrún Jónsdóttir, dóttir þeirra, 8 / Sigríður Jónsdóttir, dóttir þeirra, 5

**Right answer.** Both pairs of parents are Doubtful, and there's no button. Each parent is marked as
living at Hóll in that year, and nobody lives in both. README.md puts the longest life at 105 years.
Give the Guðrún of 1703 an age, and the page does say "They would have been 236 years old in 1901."

**What it did.** It offered "Merge 2 strong matches", with nothing against either, and merged them.
Guðrún's story makes her the mother of children born c. 1693 and c. 1896, and ends "She is recorded
at Hóll from 1703 to 1901." It has no warning, and gets none if her age is added after the merger.

With just the first two lines, each pair is a Weak match, and Merge them asks for no reason.

### 5. "Yngri" after a name is taken for the surname, so men of different fathers are merged

**Input.** Save two households. In each table, add "yngri" (the younger) to the name in row 1, as
the record has it.

    1835: Jón Einarsson yngri, bóndi, 40 / Guðrún Pálsdóttir, kona hans, 38
    1840: Jón Oddsson yngri, bóndi, 45 / Guðrún Pálsdóttir, kona hans, 43

**Right answer.** The two Jóns are no match, as when "yngri" is left out. README.md says "Names are
compared by the first given name and the surname", and theirs are Einarsson and Oddsson.

**What it did.** They were a Strong match with nothing against it. So were the wives, on the false
clue "Each has a husband called Jón Einarsson yngri". The button merged both pairs, and his story has
no warning.

It also parts one man. Mark "Jón Einarsson yngri, bóndi, 40" of 1835 with Add the word after, and
save it and "Jón Einarsson, bóndi, 45" of 1840 as households. The two are Doubtful, because "Their
surnames differ". Matches and Unresolved both count 0, and People has him twice, so nothing leads her
to the mistake. A "Jón á Hóli" is Doubtful against Jón Einarsson too, and counted as resolved.

### 6. A printed life story cuts off the family chart

**Input.** Save this household for 1835, and print Jón's story on A4.

    Jón Einarsson, bóndi, 40 / Guðrún Pálsdóttir, kona hans, 38 / Einar Jónsson, sonur þeirra, 12 / Páll Jónsson, sonur þeirra, 10 / Sigurður Jónsson, sonur þeirra, 8 / Guðmundur Jónsson, sonur þeirra, 6 / Ólafur Jónsson, sonur þeirra, 4

**Right answer.** The chart has all five sons, since paper can't be scrolled.

**What it did.** It printed three sons, the edge of a fourth box, and a scroll bar. The sentences
above the chart do name all five.

### For the owner to decide

I saw each of these too.

- **Two brothers called Jón are a Strong match outside a household.** Link both "Jón eldri, sonur
  þeirra" and "Jón yngri, sonur þeirra" to their parents in one probate record, and the button
  offers to merge them.
- **So are two farmers in the same census.** Save a Jón Jónsson of 40 at Hóll and one of 41 at Nes,
  both in 1835, with wives called Guðrún Jónsdóttir who are 38 and 60. After a press he's married to
  both and lives at both farms in 1835, with no warning.
- **A step tie is told as fostering.** "Páll Oddsson, stjúpsonur hans" gives "He was fostered by Jón
  Einarsson", cited to a record that doesn't say so. Only siblings are told as "foster or step".
- **Copy and Download leave out a story's warnings and the grounds for its mergers.** A merger on the
  reason "A guess for now", which has "Worth a second look" on the page, reads as settled there.
- **A household's guesses can give the wrong birth mother,** and the story doesn't warn. Under "Einar
  Oddsson, faðir hans, 70", the line "Sigríður Árnadóttir, móðir hans, 68" makes her Einar's mother,
  though she's the younger. After a second couple whose wife is "kona Páls", "Oddur Pálsson, sonur
  þeirra" goes to the first couple, even once her "of" is filled in. With a space in it, "tengda
  móðir hans" is a birth mother, and "uppeldis sonur hans" a son by birth.
- **Correcting a kin word leaves the tie.** Change "sonur hans" to "bróðir hans", and the story has
  "He was the son of Jón Einarsson" above a passage that says brother, with no warning.
- **The warning on splitting a mother understates it.** It says that "a merger of" each child is
  undone. Over 30 yearly households, all 29 mergers of each of her eight children went.
- **"They're both called Jón" passes as a reason,** though "They are both called Jón" is turned down.
  So does "Same name, same man".
- **A man's family name in -sen is rewritten.** Magnús Stephensen is guessed as Magnús Stephensson.

# Notes

## Rules that must always hold
1. I'm offered every complete performance that fits the time that I typed, and nothing else. Nothing
   offered runs even a second over, counting the silence between its tracks.
2. No key that I typed is dropped so as to make the time longer.
3. A performance is called complete only when it has every movement known for its work, whole, once
   each and in order.
4. Movements from different performances are never mixed, not even from two issues of one recording.
   README.md has the rule that tells performances apart by their credits.
5. What prints is the performance that I chose, of the work or movement that its heading names. It has
   all of its tracks in playing order, and each starts exactly the gap after the one before it ends.
6. No track of the export is silently lost.
7. How one cell is encoded never changes how another is read.
8. Whether a performance of a listed work is complete never depends on how another album cuts that
   work.
9. Apart from joining composers, the station's list changes nothing for a work that it doesn't name.

## Other rules
These are the rules that neither SPEC.md nor README.md gives.

The export
- A quoted cell may have several lines. It's refused if its first two would read as tracks, since a
  stray quote has then taken in the rows after it.
- A last row needs no line break, so a file that's cut off at the `15` of `15:02` gives 0:15.
- A row that's repeated under another id counts once. If its ISRC or its length differs, both count,
  so a symphony whose II is there twice isn't offered.

The station's list
- The list never divides a composer. If two rows could each mean the library's "Bach" or its "Sonata
  in D", neither does.
- A composer who has one name in the list is shown as without the list. If several rows join names,
  the earliest of them says which is first. A search finds any of the names.
- A row that matches no track still joins its composer's names, but adds no composer.
- A row's subtitle or book narrows it to the tracks that have it, unless the subtitle tells nothing
  apart and so is a nickname. Where an album's numbers run on through its subtitles, they're headings
  of the work with no subtitle.
- A row with no book is for all of them, so a row for one book beside it is a second row.
- "Má vlast: Vltava" can be a row of one movement while that's all that's known of Má vlast. A row
  that otherwise names a movement or an act matches no track.
- A movements cell with no letter and no `|` is a count. A movement's name needs a letter or a digit.
- In a movement's name, spaces only count between numerals, so "Cake-walk" is "Cakewalk". Sharps and
  flats count.
- A piece such as "Menuet I" never holds its movement alone, even in a work of one movement, unless
  it's also a name for all of it. A range of movements always goes by its numerals.
- A variation's whole name is tried with any heading before it, as in "Pas de deux: Variation 1", and
  then without. A range of variations goes only by its whole name.
- Where a row has names, "Var. 1" after "II. Andante" doesn't start another performance. A variation's
  number that comes back does, unless it's in another act or book.
- If a later act, part or book of a performance starts again at I, its tracks go only by their names.
- IVa alone is placed, though it doesn't hold IV, so its performance's other movements can be played
  alone. IVa and IVb aren't played alone if IVd is next in their performance.
- A later part may be an excerpt, as with "IVc. (conclusion)", or start the next disc. It may also be
  a later piece, such as the C of `A + B = A + B + C`. The performance before it "lacks part of" that
  movement.
- A shortest length may be 0.

Composers
- Initials or a bare surname join the one fuller name that they could mean, and stay apart if there
  are several. That also joins two people if one's name is the other's with a word left out. "Strauss"
  joins Richard Strauss even beside Johann Strauss II.
- Common French forms are the same person, such as Jean-Sébastien Bach or Chostakovitch.
- Of several composers on a track, the first counts. A comma only separates two of them if each has
  two names or more, so "Bach, Gounod" is read as one, and "Maxwell Davies, Sir Peter" as two.
- Mendelssohn-Bartholdy and Mendelssohn are two composers, unless the list joins them.

Works
- Titles with the same catalog number are one work, unless "No. 2" or a subtitle that starts again at
  I tells them apart. So does any other subtitle, if one has every numeral. "Sonata No. 15, K. 545" and
  "Sonata No. 16, K. 545" are two works.
- A title with no catalog number joins the only work that has its words. "5e Symphonie" doesn't have
  those of "Symphonie n° 5".
- A word outside the catalog number doesn't tell works apart, as nicknames require. So `Suite No. 1
  "Carmen"` and "Suite No. 1 (L'Arlésienne)" are one work. So are "Prelude, BWV 847" and "Fugue, BWV
  847", each complete, if no album has both.
- A catalog number after the movement doesn't name the work, since each song of a cycle may have its
  own. So "Concerto in D minor: II. Largo, BWV 1043" joins any other "Concerto in D minor".
- "(CD 1)" is read as a number in Debussy's catalog.
- "Op. 9/2" is "Op. 9 No. 2", after any of a title's catalog numbers but a K. "Nocturnes, Op. 9: No. 2"
  is a movement of the set.
- A work of several movements takes its name only from tracks that say which movement they are, by
  numeral or by name. If none does, as with "Prelude in C" and then "Fugue in C", it's the first title
  of such an album. Other tracks stay under it as incomplete, and a search for their titles finds it.
- A book counts before or after the catalog number, and in an album's title that names the work. It
  doesn't count after the movement's numeral, or inside its name, as in "Air from Book II". The name of
  a work of several books names none of them.
- If all that's known of a work is one named movement, it's listed as "Má vlast: Vltava".
- An album's title names the work of titles that are only movements whatever it says, even "Best of
  Beethoven" or "Roméo et Juliette (extraits)".
- A work is a concerto, trio, quartet or quintet if any album's title for it says so, or the list's,
  singular or plural. A movement that's called Trio doesn't count.

Movements
- Unless the station lists a work, its known movements are those that any track in the library shows,
  by the rules here. So two arias pass for an opera if they're all that the library has of it. And one
  album's extra track, such as "Symphony No. 1: Annonce", leaves the other albums incomplete.
- Beside an album that numbers every movement, a lone "Finale" is another name for one of them. With
  no such album it's a new movement, so "Menuet" and "Minuet" then leave both their albums incomplete.
  So do "Boléro: Tempo di bolero" and "Boléro: Moderato", though that's a piece in one movement.
- The finest division is what's known. Beside an album that goes on to IVc, one with two tracks called
  IV is incomplete, like one that stops at IVb. A track that's just IV holds all of its parts.
- Acts and parts belong to one work. One implies those before it, unless some track with no act could
  be from them, which an overture can't be. Act I alone is a whole work if nothing shows an Act II.
- An I with no dot is a numeral before a capital, as in "I Allegro", unless that's a common English
  verb, as in "I Feel Pretty". "(V. Horowitz)" is movement V, like "(V. Finale)".
- Each act has its own numbers if a later one has a I, or gets no further than an earlier one. So
  Act I alone isn't complete beside "Act II: II". Otherwise the numbers are taken to run on, and
  "Act I: I" and then "Act II: II" is a whole work. If one album starts each act at I and another runs
  on, neither is complete.
- Scenes that each start at I within an act pass for whole performances.
- A track may hold several movements (III-IV), or a part of one (IVb, IV.2 or "IV. Finale (Part 2)").
  "I & IV" is an excerpt, and "Mvt 3/4" is the third of four.
- A work's parts in brackets have their own numbers only if a later one has a I, and every numbered
  track of the work says its part. So "I. (Part II)" to "VI. (Part II)" alone lacks Part I.
- A movement with no numeral is matched by its name, or by its position if a name confirms that. If
  no album has numerals, the longest ones give the order, and a name that comes back after another
  is a movement of its own. So an album that repeats an Air as an encore is the only complete one.
- With no shortest length, a track that names none of its work's several movements is never complete.
- A rehearsal or applause is an excerpt, so "V. Applause" isn't a movement, but a piece "(with
  applause)" is still that piece. "Excerpt", "extrait", "abridged" or "highlights" counts anywhere in a
  track's title. "Boléro - Opening" is an excerpt, but in "Glassworks: Opening" or "Cantata - Opening
  Chorus" that's a movement.
- A title still ends in "(fin)" if only remarks such as "(Live)" follow, or if the brackets are square.
  The track before it has the same title if they differ only in case, accents, punctuation or a
  remark such as "Remastered". It may end the previous disc, and its credits don't matter.

Performances and reissues
- An album's tracks are never reordered to make a performance complete.
- A gap in the track numbers ends a performance. It only goes on to the next disc from the last track
  that the export has of one disc to the first that it has of the next, whoever composed the others.
  So a work isn't joined across a filler at the end of a disc, unless the export lacks the filler.
  The total in a track number such as 2/3 isn't used.
- Two albums with one title and no id count as one. If they have a work on the same track numbers,
  with the same orchestra and conductor, neither is offered. Nor is a work that crosses discs, if the
  other album's disc is longer.
- Names that come round are cut into the longest equal rounds that the work has room for, if the list
  or a numbered album gives its length. Numerals, acts and books that come round always start again.
- A piece in one track that's sung twice running by different singers, with the same orchestra and
  conductor, is one performance, which is incomplete because it repeats the title.
- Once a year or a take has told two tracks running apart, it marks that recording on all of the
  album's tracks of the work. So I (1946), I (1958), II (1946), II (1958) are four performances, none
  complete. Recordings with different marks only fold by their ISRCs, and no mark is in the work's name.
- "Berceuse" and then "Berceuse (Take 2)" differ only in a take too. A year is from 1400 to 2099, and
  may share its brackets with other words, as in "(Paris, 1946)".
- Tracks whose credits aren't one performance are divided from the start, each part as long as it
  can be.
- "Rey, Paul" is one performer, and so is "Paul Rey, flûte". A rare instrument counts as a performer
  in a list with only commas, unless it's in brackets.
- A conductor's name in brackets ends at the bracket or at a number. After another role, as in
  "(direction et clavecin : Rey)", it needs a capital. Merged credits give it outside the brackets.
- Tracks with no credits count as one performance if they're consecutive.
- A performance's credits name everyone who takes part, once each. They're one track's own words if
  it does that, and otherwise the names in order of appearance, with semicolons.
- Reissues fold if they have the same ISRCs. One only counts if it has twelve characters and ends in
  seven digits that aren't all 0.
- They also fold if they have the same performers, no conflicting year or occasion, and tracks within
  5 seconds. So does a compilation's single movement. If two complete albums cut the tracks
  differently, their totals may differ by 5 seconds for each track of the one that has more.
- A reissue may credit guests that another omits, but two that add different guests don't fold.

Times and the screen
- Each reissue keeps its own length and its own silences, and is offered only if it fits. So an album
  that cuts a recording into more tracks needs more time.
- The silence doesn't count toward a listed work's shortest length, or in folding reissues.
- 12:3 means 12:03, when it's typed and as a shortest length.
- A `"` only closes a time that has `:` or `'`, so `45"` and `45''` are invalid. So are `35:75` and
  `1:05:00`. A digit after Tab doesn't replace an invalid time.
- A stray key before a time is begun does nothing, so `.5` is 5:00, and `’45` with a curly apostrophe
  is 45:00.
- Ctrl-U doesn't clear a time, and a paste adds to it. So `35`, Ctrl-U, `2` is 352:00.
- An arrow, Enter or Tab ends a time even if it has nowhere to go, so the next digit starts a new one.
- Deleting a stray key doesn't count as editing the time: `35`, Enter, `h`, Backspace, `20` is 20:00.
- Delete and Ctrl-H do what Backspace does. In a pasted time, `a`, `q` and `/` are stray keys.
- The time left doesn't count down by itself.
- The screen is in English.

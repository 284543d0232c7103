# Reviews
Each review is as it was written. README.md lists the bugs that remain, and the owner has settled the
questions: all stay as described here, except that a track is no longer played alone under another
movement's name.

## 2027-01-09, at f3dc660
I tried about 150 small libraries of realistic titles and credits, with and without a list of works;
1,500 libraries of random titles; lopsided ones of up to 80,000 tracks; files that were cut short,
doubled or badly quoted; and the time, search, albums and `--gap` in terminals down to 20 by 4.
Nothing panicked or was slow, and I found no fault in the keys, the arithmetic of time or `--gap`.
The bugs are all in what's made of titles and credits. I saw each in the built program.

### Bugs, worst first
Unless a case says otherwise, an album's tracks are consecutive, have the same credits and are called
"Work: Movement", the library has nothing else, and there's no list. Tab shows the result.

1. **A starred variation prints the wrong track.** The album has "Goldberg Variations, BWV 988": Aria,
   Variation 1 to Variation 30, and Aria da capo. The list's row has those same 32 names, with
   `*Variation 25`.
   - Right: that work prints track 26, Variation 25, and the album is complete, as it is with no list.
     A variation's number isn't its position.
   - Seen: under the heading "…: Variation 25" it prints track 27, "…: Variation 26". The whole album
     "lacks Variation 30". Likewise, a starred Nimrod prints the Enigma variation after it.
2. **A listed work is offered without its ending, which is the next track.** "Symphony No. 9, Op. 125"
   has I (15:30), II (12:00), III (16:00), IVa (6:30) and IVb (14:00), each ending in "(Live)", and then
   "IVc. Prestissimo (Live, with applause)" (4:00). The row is the sample's,
   `Allegro | Molto vivace | Adagio | *Finale` with 58. Type 65.
   - Right: no Ninth fits, and no Finale stops at IVb (rule 2). README.md only excuses a IVc that the
     export lacks, and NOTES.md says that a movement isn't offered alone if the next track has some of it.
   - Seen: tracks 1 to 5 print as a complete Ninth of 64:00, and tracks 4 and 5 are offered as the
     Finale. The same happens with no remarks, if IVc has another recording year.
3. **Half a sonata is offered as all of it.** "Cello Sonata in E minor, RV 40" has Largo (3:00),
   Allegro (2:50), Largo (3:20) and Allegro (2:10). Type 6.
   - Right: one performance of 11:20, which doesn't fit. NOTES.md says that a name that comes back
     after another is a movement of its own.
   - Seen: two complete performances, of 5:50 and 5:30. Beside an album that numbers the same four
     names, both halves are incomplete, so the whole one is never offered either way.
4. **Plain numerals go unread after some titles.**
   - "La Mer. I. De l'aube à midi", "La Mer. II. Jeux de vagues" and "La Mer. III. Dialogue" should be
     one work. Each is offered as a complete work. So is each movement of "Symphonie n° 41 en ut I.
     Allegro" and so on, though "Symphony No. 5 in C Minor I. Allegro con brio" is read.
   - "Symphony No. 35, K. 385 Haffner I. Allegro", "… II. Andante" and "… IV. Presto" lack III. They're
     called complete.
5. **A cut passes for the whole, though its title says that it's cut** (rule 2).
   - Beside a "Boléro, M. 81" of 15:00, "Boléro, M. 81 (version abrégée)" of 4:00 and "Boléro, M. 81
     (extracts)" of 3:20 are complete, under the plain name. "(abrégé)" and "(extract)" are refused.
   - One Fifth has I, II, III and "IV. Allegro (1/2)", and another goes on to "IV. Allegro (2/2)". Only
     the second is whole. The first is called complete, and the second incomplete.
6. **The album that lacks the finale is the complete one.** In each case the library has two Fifths,
   and the one that's whole is called incomplete, while the other is offered (rules 2 and 4).
   - One has I, II and "III. Allegro - attacca: IV. Allegro", and the other has just I, II and III. The
     first "lacks III.1, III.2, III.3".
   - One has Allegro con brio, Andante con moto, Allegro and Allegro, and the other has the first three.
7. **Two conductors are mixed if the orchestra's name has a comma.** I and II of a Fifth are by
   "Orchestra of the Royal Opera House, Covent Garden / Solti", and III and IV by "… / Davis".
   - Right: two incomplete performances, since only one performer is on every track (rule 3).
   - Seen: one complete performance, by "Orchestra of the Royal Opera House; Covent Garden; Solti; Davis".
8. **Whole performances are never offered** (rule 4). Each of these has all of its numerals.
   - I to IV of "Symphonie n° 7 (édit. Nowak)" are four excerpts. With "(ed. Nowak)", it's complete.
   - A live symphony is cut before its IV, if that ends in "(Live, with applause)" or "(Live,
     Remastered 2011)" and the others in "(Live)".
   - A cantata's "I. Herz und Mund (Opening Chorus)" is an excerpt, and the rest "lacks I".
   - Three songs fall into three performances if the second is "II. Come, live with me".
   - I to IV of "Symphony No. 94, H. I:94" lack 93 movements.
9. **Different works are taken for one.** "Chopin - Berceuse" and then "Chopin - Barcarolle" are one
   work called "Chopin", so neither can be had alone. Bach's "Violinkonzert d-Moll" is listed as a
   performance of his "Violinkonzert a-Moll", if both are there with no catalog number.
10. **A surname in capitals before the given name is taken for a given name.** "LISZT Franz" should
    join "Franz Liszt". It's another composer, "Franz, LISZT". "BEETHOVEN Ludwig van" is under "van".

### For the owner to decide
README.md or NOTES.md allows for most of these, but each could hurt on air, and none gives a warning.
- **Should a numeral be believed against a listed name?** A compilation's "Suite bergamasque, L. 75:
  I. Clair de lune" is offered as the starred Prélude. With a count of 6, a cello suite that ends at
  "VI. Menuet II" is complete with no Gigue.
- **Should a part pass for the whole?** "Boléro, M. 81 (Part 2)" does with a row of one movement and no
  shortest length. With no list, so do "Boléro (Schluss)", a symphony whose every movement says
  "(Part 1)", and "Prelude, BWV 847" beside another album's "Fugue, BWV 847", under the name "Fugue".
- **Should an album's title always name the work of bare movements?** "I. Montaigus" and "II. Juliette"
  on "Roméo et Juliette (extraits)" are a complete work. So are a I and a II on "Best of Beethoven".
- **Should a nickname tell works apart?** I of `The Four Seasons, Op. 8 "Spring"`, II of `"Summer"` and
  III of `"Winter"` are a complete Spring, and a whole Summer is listed as Spring. The opera "Carmen,
  WD 31" is an incomplete "Carmen Suite No. 1, WD 31".
- **Should German titles count as concertos?** A "Klavierkonzert Nr. 21" with Ax in I and Brendel in II
  and III, under one orchestra and conductor, is one complete performance.
- **Should a second spelling hide both albums?** With "Guillaume Tell: Ouverture" on one and "Guillaume
  Tell: Overture" on another, neither is offered.
- **Should a bare surname join a full name?** The Blue Danube by "Strauss" goes under Richard Strauss,
  though the library has Johann Strauss II too.
- **Should a file that may be cut short be accepted?** If the export stops at the `15` of a last
  `15:02`, with no line break, Boléro lasts 0:15 and is offered for one minute.

## 2027-01-09, at 7e980b1
This looks where the review above didn't. I tried about 170 small libraries, on catalog numbers, the
composer's cell, brackets in credits, reissues and near-repeated rows; searches for what's on the
screen; keys sent in one burst or while the library loads; the mouse, pastes, resizing and signals;
and exports through a link or a FIFO, in UTF-16 or with control characters. Nothing panicked, and
what printed was always the selected row's tracks. With 200,000 tracks, no key took over 0.11 s and
memory was as README.md says, but opening took about four seconds here, not two.

The code hasn't changed, so the ten bugs above still stand. I saw each of these in the built program.

### Bugs, worst first
The cases are set up as above.

11. **One piece of a set prints under another's name.** One album has Schubert's "Impromptu in C minor,
    D. 899, Op. 90 No. 1" (10:00), and another has "Impromptu in G-flat major, D. 899, Op. 90 No. 3"
    (6:00). Type 7, Tab and Enter.
    - Right: two works, since NOTES.md says that "No. 2" tells works apart.
    - Seen: No. 3 prints under the heading of No. 1. If the first album goes on to No. 2, those two are
      the only complete performance, and No. 3 is never offered. A list with a row for each is refused.
    - Likewise, "String Quartet, Op. 18 #2" prints as "#1", and "Streichquartett op. 18,2" as "18,1".
      I and II of #1 and then III and IV of #2 are one complete quartet (rule 3).
12. **Two performances are joined, if what tells them apart is in brackets** (rule 3).
    - I and II of a Fifth are by "Berliner Philharmoniker (dir. Karajan)", and III and IV by "… (dir.
      Abbado)". The credits differ and share one performer, so neither half is complete. They print as
      one complete Fifth, credited to Karajan alone. Those conductors' Coriolans of 8:30 and 8:33, on
      two albums, fold as one recording.
    - Rubinstein has "Berceuse, Op. 57 (1946)" (4:30) and then "Berceuse, Op. 57 (1958)" (4:40), and
      Pires has "Berceuse, Op. 57" (4:20) on another album. All three are whole. The only complete one
      is 9:10 long and plays the piece twice, and nothing is offered for 5 minutes. The same happens
      with "(Take 2)", or with "(piano version)" and then "(orchestral version)".
    - I and II that end in "(rec. 1963)" and III and IV that end in "(rec. 1977)" are one complete
      performance. With "(recorded 1963)" and "(recorded 1977)", they're rightly two.
13. **A work that lacks its finale is complete, though the library or the list knows of it** (rule 2).
    - One album has I to III of "Piano Sonata No. 11, K. 331 (K. 300i)", and another has I and II of
      "Piano Sonata No. 11, K. 331". They share a catalog number, so the second lacks III, as it does
      beside "K. 331/300i". They're two works, both complete. A row for "Piano Sonata No. 11, K. 331"
      doesn't match the first title either.
    - Mozart's "Requiem, K. 626" has I to VII on consecutive tracks with the same performers, and the
      composer of V to VII is "Süssmayr", or "Süssmayr; Mozart". I to IV are offered as the complete
      Requiem, though V is the next track. A Fifth whose IV has an empty composer is offered as I to III.
14. **A track of two movements is taken for one.** A "Concerto n° 5, op. 73" has "1er mouvement" and
    "2e et 3e mouvement", and its row is `Allegro | Adagio | *Rondo`.
    - Right: the concerto is complete, and there's no Rondo to play alone (README.md, "Played alone").
    - Seen: the second track prints as the Rondo, and the concerto "lacks Adagio". With `*Adagio`,
      "II. Adagio - III Rondo" is offered as the Adagio.
    - With no list, a Fifth of "1er mouvement", "2e mouvement" and "3e et 4e mouvements" hides another
      album's plain I to IV, which "lacks 3e et 4e mouvements". Neither is offered (rule 4).
15. **Father and son are one composer.** One album has "Loreley-Rhein-Klänge, Op. 154" by "Johann
    Strauss (père)", and another has "Myrthen-Kränze, Op. 154" by "Johann Strauss (fils)".
    - Right: two composers, as they are without the brackets.
    - Seen: one "Strauss, Johann" with one work. The son's waltz prints under the title of the father's.
16. **More whole performances are never offered** (rule 4).
    - I to VI of "Má vlast, JB 1:112" are listed as "Má vlast, JB 1", and lack I, II, III and so on. A
      row with the tracks' own title matches no track.
    - "Carmina Burana: Fortuna Imperatrix Mundi: 1. O Fortuna" and "…: 2. Fortune plango" are followed
      by "Carmina Burana: Primo vere: 3. Veris leta" and "…: 4. Omnia sol". The numbers run on, so it's
      one work, as the same layout is with an opus number. It's two: the first is complete and the
      second "lacks I, II". A row for "Carmina Burana" matches no track.
    - A cantata's I and III are by "Pygmalion, Raphaël Pichon", and its II by "Pygmalion, Raphaël Pichon,
      Sabine Devieilhe". It's three incomplete performances. With semicolons, it's one complete one.
    - A symphony goes from "Mahler 2 (CD 1)" on disc 1 to "Mahler 2 (CD 2)" on disc 2, with one UPC.
      It's two incomplete performances.
17. **A search doesn't find the words on the screen.** README.md says that `/` searches by composer,
    work or performer. Each of these gives "Nothing here matches":
    - `vltava`, for the work that's listed as "Má vlast: Vltava", and `habanera` for "Carmen: Habanera"
    - `the english concert`, `vienna piano trio` and `2e2m`, for credits that say just that, and
      `christie` for "Les Arts Florissants (dir. William Christie)"
    - `tchaïkovski`, if one album has that spelling and the composer is shown as another's "Tchaikovsky"

### For the owner to decide
README.md or NOTES.md allows for these, or doesn't say. Each could hurt on air with no warning.
- **Should two arias pass for an opera?** If they're all that the library has of it, a recital's
  "Carmen: Habanera" and "Carmen: Séguedille" print as a complete "Carmen" of 13:00.
- **Should another number make another work?** I and II of "Piano Sonata No. 15, K. 545" are complete
  beside I to III of "Piano Sonata No. 16, K. 545", and then so are I and II of "Piano Sonata, K. 545".
  I to III of a "5e Symphonie" are complete beside all four of "Symphonie n° 5".
- **Should one album's extra track hide all of the others?** If one has "Symphony No. 1, Op. 68:
  Annonce" before its I, it's the only complete one, and a plain I to IV "lacks Annonce". "Applaus" and
  "Cadenza" do the same.
- **Should a row of one movement take any named track?** With "Egmont Overture, Op. 84" and 1, the song
  "Egmont, Op. 84: Die Trommel gerühret" is offered as the overture.
- **Should a row that's repeated with one cell changed hide its work?** If a Fifth's II is there twice,
  once with an ISRC or a second longer, that Fifth isn't offered. Nor is one whose IV has no year.
- **Should a slip in the time make it longer?** `35`, Ctrl-U, `2` is 352:00. Pasting `35` and then `20`
  is 3520:00. A pasted `’45`, with a curly apostrophe, is 45:00, though `'45` is 0:45.

album,disc,track,composer,title,performers,duration,recorded
Beethoven : Symphonies 5 & 9,1,1,Ludwig van Beethoven,"Symphonie n° 5 en ut mineur, op. 67 : I. Allegro con brio",Orchestre de la Loire; Hélène Marchal,7:22,1998
Beethoven : Symphonies 5 & 9,1,2,Ludwig van Beethoven,"Symphonie n° 5 en ut mineur, op. 67 : II. Andante con moto",Orchestre de la Loire; Hélène Marchal,10:00,1998
Beethoven : Symphonies 5 & 9,1,3,Ludwig van Beethoven,"Symphonie n° 5 en ut mineur, op. 67 : III. Allegro",Orchestre de la Loire; Hélène Marchal,5:09,1998
Beethoven : Symphonies 5 & 9,1,4,Ludwig van Beethoven,"Symphonie n° 5 en ut mineur, op. 67 : IV. Allegro",Orchestre de la Loire; Hélène Marchal,10:51,1998
Beethoven : Symphonies 5 & 9,2,1,Ludwig van Beethoven,"Symphonie n° 9 en ré mineur, op. 125 : I. Allegro ma non troppo",Orchestre de la Loire; Hélène Marchal,15:28,1999
Beethoven : Symphonies 5 & 9,2,2,Ludwig van Beethoven,"Symphonie n° 9 en ré mineur, op. 125 : II. Molto vivace",Orchestre de la Loire; Hélène Marchal,11:01,1999
Beethoven : Symphonies 5 & 9,2,3,Ludwig van Beethoven,"Symphonie n° 9 en ré mineur, op. 125 : III. Adagio molto e cantabile",Orchestre de la Loire; Hélène Marchal,16:25,1999
Beethoven : Symphonies 5 & 9,2,4,Ludwig van Beethoven,"Symphonie n° 9 en ré mineur, op. 125 : IVa. Presto",Chœur de Nantes; Orchestre de la Loire; Hélène Marchal,6:22,1999
Beethoven : Symphonies 5 & 9,2,5,Ludwig van Beethoven,"Symphonie n° 9 en ré mineur, op. 125 : IVb. O Freunde, nicht diese Töne",Chœur de Nantes; Orchestre de la Loire; Hélène Marchal,17:34,1999
Beethoven in Bremen,1,1,L. van Beethoven,"Symphony No. 5 in C Minor, Op. 67: 1. Allegro con brio",Nordsee Philharmonie; Jürgen Albrecht,6:48,2011
Beethoven in Bremen,1,2,L. van Beethoven,"Symphony No. 5 in C Minor, Op. 67: 2. Andante con moto",Nordsee Philharmonie; Jürgen Albrecht,8:41,2011
Beethoven in Bremen,1,3,L. van Beethoven,"Symphony No. 5 in C Minor, Op. 67: 3. Allegro - 4. Allegro",Nordsee Philharmonie; Jürgen Albrecht,14:31,2011
Danses françaises,1,1,Maurice Ravel,"Boléro, M. 81",Orchestre de la Loire; Hélène Marchal,15:02,2001
Danses françaises,1,2,Gabriel Fauré,"Pavane, op. 50",Orchestre de la Loire; Hélène Marchal,6:14,2001
Danses françaises,1,3,Camille Saint-Saëns,"Danse macabre, op. 40",Orchestre de la Loire; Hélène Marchal,7:05,2001
Debussy au piano,1,1,Claude Debussy,"Suite bergamasque, L. 75 : Prélude",Inès Delorme,4:12,2019
Debussy au piano,1,2,Claude Debussy,"Suite bergamasque, L. 75 : Menuet",Inès Delorme,4:25,2019
Debussy au piano,1,3,Claude Debussy,"Suite bergamasque, L. 75 : Clair de lune",Inès Delorme,5:06,2019
Debussy au piano,1,4,Claude Debussy,"Suite bergamasque, L. 75 : Passepied",Inès Delorme,3:49,2019
Debussy au piano,1,5,Claude Debussy,"Arabesque n° 1, L. 66",Inès Delorme,4:21,2019
Debussy au piano,1,6,Claude Debussy,"Arabesque n° 2, L. 66",Inès Delorme,3:24,2019
Great Symphonies,1,1,Ludwig van Beethoven,"Symphony No. 5 in C Minor, Op. 67: I. Allegro con brio",Prager Kammerorchester; Tomáš Havránek,7:55,1985
Great Symphonies,1,2,Ludwig van Beethoven,"Symphony No. 5 in C Minor, Op. 67: II. Andante con moto",Prager Kammerorchester; Tomáš Havránek,10:30,1985
Great Symphonies,1,3,Ludwig van Beethoven,"Symphony No. 5 in C Minor, Op. 67: IV. Allegro",Prager Kammerorchester; Tomáš Havránek,8:58,1985
Great Symphonies,1,4,Antonín Dvořák,"Symphony No. 9 in E Minor, Op. 95, B. 178 ""From the New World"": I. Adagio - Allegro molto",Prager Kammerorchester; Tomáš Havránek,9:24,1987
Great Symphonies,1,5,Antonín Dvořák,"Symphony No. 9 in E Minor, Op. 95, B. 178 ""From the New World"": II. Largo",Prager Kammerorchester; Tomáš Havránek,12:48,1987
Great Symphonies,1,6,Antonín Dvořák,"Symphony No. 9 in E Minor, Op. 95, B. 178 ""From the New World"": III. Scherzo",Prager Kammerorchester; Tomáš Havránek,8:05,1987
Great Symphonies,1,7,Antonín Dvořák,"Symphony No. 9 in E Minor, Op. 95, B. 178 ""From the New World"": IV. Allegro con fuoco",Prager Kammerorchester; Tomáš Havránek,11:20,1987
Matins classiques,1,1,Beethoven,Symphonie n° 5 - Allegro con brio,Orchestre de la Loire; Hélène Marchal,7:22,
Matins classiques,1,2,J.S. Bach,"Cello Suite No. 1, BWV1007: Prelude",Anna Sørensen,2:19,
Matins classiques,1,3,Debussy,Suite bergamasque: III. Clair de lune,Ines Delorme,5:06,
Matins classiques,1,4,Ravel,Bolero (extrait),Nordsee Philharmonie; Jürgen Albrecht,4:10,
Nouveau Monde,1,1,"DVORAK, Antonin","Symphonie du Nouveau Monde, opus 95 - I. Adagio - Allegro molto",Orchestre de la Loire; Hélène Marchal,9:02,2004
Nouveau Monde,1,2,"DVORAK, Antonin","Symphonie du Nouveau Monde, opus 95 - II. Largo",Orchestre de la Loire; Hélène Marchal,11:39,2004
Nouveau Monde,1,3,"DVORAK, Antonin","Symphonie du Nouveau Monde, opus 95 - III. Scherzo",Orchestre de la Loire; Hélène Marchal,7:31,2004
Nouveau Monde,1,4,"DVORAK, Antonin","Symphonie du Nouveau Monde, opus 95 - IV. Allegro con fuoco",Orchestre de la Loire; Hélène Marchal,10:58,2004
Sonates,1,1,Ludwig van Beethoven,"Sonate n° 14, op. 27 n° 2 « Clair de lune » : I. Adagio sostenuto",Inès Delorme (piano),5:48,2016
Sonates,1,2,Ludwig van Beethoven,"Sonate n° 14, op. 27 n° 2 « Clair de lune » : II. Allegretto",Inès Delorme (piano),2:16,2016
Sonates,1,3,Ludwig van Beethoven,"Sonate n° 14, op. 27 n° 2 « Clair de lune » : III. Presto agitato",Inès Delorme (piano),7:12,2016
Suites pour violoncelle,1,1,Johann Sebastian Bach,"Suite n° 1 en sol majeur, BWV 1007 : Prélude",Maël Kervadec,2:31,2008
Suites pour violoncelle,1,2,Johann Sebastian Bach,"Suite n° 1 en sol majeur, BWV 1007 : Allemande",Maël Kervadec,4:40,2008
Suites pour violoncelle,1,3,Johann Sebastian Bach,"Suite n° 1 en sol majeur, BWV 1007 : Courante",Maël Kervadec,2:38,2008
Suites pour violoncelle,1,4,Johann Sebastian Bach,"Suite n° 1 en sol majeur, BWV 1007 : Sarabande",Maël Kervadec,2:54,2008
Suites pour violoncelle,1,5,Johann Sebastian Bach,"Suite n° 1 en sol majeur, BWV 1007 : Menuets",Maël Kervadec,3:20,2008
Suites pour violoncelle,1,6,Johann Sebastian Bach,"Suite n° 1 en sol majeur, BWV 1007 : Gigue",Maël Kervadec,1:42,2008
The Marchal Years,3,5,"Beethoven, Ludwig van","Symphony No. 5 in C Minor, Op. 67: I. Allegro con brio (2019 Remaster)","Marchal, Helene; Orchestre de la Loire",7:23,
The Marchal Years,3,6,"Beethoven, Ludwig van","Symphony No. 5 in C Minor, Op. 67: II. Andante con moto (2019 Remaster)","Marchal, Helene; Orchestre de la Loire",10:02,
The Marchal Years,3,7,"Beethoven, Ludwig van","Symphony No. 5 in C Minor, Op. 67: III. Allegro (2019 Remaster)","Marchal, Helene; Orchestre de la Loire",5:09,
The Marchal Years,3,8,"Beethoven, Ludwig van","Symphony No. 5 in C Minor, Op. 67: IV. Allegro (2019 Remaster)","Marchal, Helene; Orchestre de la Loire",10:54,

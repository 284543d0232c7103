composer,work,movements,shortest
J.S. Bach,"Cello Suite No. 1, BWV 1007",*Prélude | Allemande | Courante | Sarabande | Menuets = Menuet I + Menuet II | Gigue,
Beethoven,"Symphony No. 5, Op. 67",4,25
Beethoven,"Symphony No. 9, Op. 125",Allegro | Molto vivace | Adagio | *Finale,58
Debussy,"Suite bergamasque, L. 75",Prélude | Menuet | *Clair de lune | Passepied,16
Antonín Dvořák = Anton Dvorak,"New World Symphony, Op. 95 = Z nového světa",4,35:30
Ravel,"Boléro, M. 81",1,13

# The brush alphabet. A line has a character, how far the next one starts from it, and its strokes.
# A stroke is the points that the brush passes through, each as x,y,thickness. Letters are drawn
# upright here, with y going up from the baseline. A capital is 100 high, and a small letter 50.
a 54 | 39,46,4 27,50,5 10,36,8 5,13,11 14,2,7 28,12,3 38,32,2 | 41,49,8 39,28,11 39,9,9 46,2,5 57,13,1
b 52 | 17,99,5 13,87,12 9,45,9 8,10,8 | 10,28,2 22,45,4 35,48,8 42,30,11 33,8,6 19,1,5 7,7,4
c 43 | 34,39,6 34,48,8 21,49,5 8,33,9 6,12,11 18,1,7 32,5,4 44,15,1
d 55 | 39,46,4 27,50,5 10,36,8 5,13,11 14,2,7 28,12,3 38,32,2 | 47,99,5 43,87,12 39,40,9 39,9,9 46,2,5 58,13,1
đ 55 | 39,46,4 27,50,5 10,36,8 5,13,11 14,2,7 28,12,3 38,32,2 | 47,99,5 43,87,12 39,40,9 39,9,9 46,2,5 58,13,1 | 17,70,4 38,73,7 59,77,2
e 45 | 8,23,2 25,29,4 35,41,8 27,51,5 12,40,7 6,15,11 18,1,7 33,5,4 46,15,1
f 36 | 46,88,8 38,98,5 23,86,7 16,45,11 13,-5,9 6,-38,1 | 0,46,3 18,49,6 38,51,2
g 54 | 40,46,4 27,50,5 10,36,8 5,14,11 14,3,7 28,13,3 39,33,2 | 43,49,8 42,20,10 39,-17,11 25,-39,7 5,-40,5 -10,-27,1
h 57 | 17,99,5 13,87,12 9,45,9 7,3,8 | 9,20,2 22,41,3 35,49,7 41,37,11 40,10,9 47,2,5 60,13,1
ı 27 | 11,49,8 10,30,11 9,10,9 16,2,5 29,13,1
i 27 | 11,49,8 10,30,11 9,10,9 16,2,5 29,13,1 | 8,75,3 13,68,11
j 28 | 14,49,8 14,20,10 11,-18,10 0,-38,6 -16,-35,1 | 11,75,3 16,68,11
k 53 | 17,99,5 13,87,12 9,45,9 7,3,8 | 43,51,8 29,36,5 11,25,2 | 18,30,4 28,15,10 41,2,8 55,9,1
l 28 | 18,99,5 14,87,12 10,42,9 10,10,9 17,2,5 30,13,1
m 85 | 10,49,8 10,28,10 8,3,8 | 10,22,2 21,41,3 32,49,7 39,37,10 37,4,8 | 39,22,2 51,41,3 63,49,7 69,37,11 68,10,9 75,2,5 88,13,1
n 58 | 10,49,8 10,28,10 8,3,8 | 10,20,2 23,41,3 36,49,7 42,37,11 41,10,9 48,2,5 61,13,1
o 51 | 28,51,3 12,40,8 5,17,11 18,1,7 35,11,5 42,32,8 35,48,7 23,47,2
p 54 | 12,53,8 11,25,11 8,-15,9 5,-46,1 | 11,26,2 24,44,4 37,48,8 44,30,11 35,8,6 22,1,5 10,6,2
q 53 | 39,46,4 27,50,5 10,36,8 5,13,11 14,2,7 28,12,3 38,32,2 | 42,49,8 41,22,11 39,-15,9 37,-46,1
r 41 | 10,49,8 10,28,10 8,3,8 | 10,22,2 20,41,3 30,50,6 38,44,10
s 42 | 34,43,7 28,51,6 14,48,5 12,35,9 28,21,10 29,7,8 15,1,5 1,8,3
t 35 | 18,78,4 14,62,10 11,32,10 11,10,9 20,2,5 36,13,1 | -2,47,4 16,50,6 37,53,2
u 57 | 10,49,8 8,30,11 7,11,9 15,2,6 29,12,3 40,33,2 | 43,49,8 41,28,11 41,9,9 48,2,5 60,13,1
v 49 | 2,47,3 9,47,8 14,25,11 20,2,7 | 20,1,5 34,19,4 41,39,6 37,50,9
w 73 | 2,47,3 8,47,8 11,25,11 16,2,7 | 16,1,5 28,22,3 36,46,3 | 36,47,7 39,24,11 45,2,7 | 45,1,5 59,19,4 65,39,6 61,50,9
x 50 | 3,47,3 12,47,8 23,25,11 36,3,8 51,10,1 | 42,50,7 23,26,4 2,0,3
y 55 | 10,49,8 8,30,11 7,12,9 15,3,6 29,13,3 41,34,2 | 44,49,8 43,20,10 40,-17,11 26,-39,7 6,-40,5 -9,-27,1
z 47 | 6,46,5 22,49,8 39,49,5 | 39,49,4 22,26,5 4,3,4 | 4,3,5 24,2,9 45,6,2
A 86 | 52,102,8 38,62,7 19,17,6 4,0,6 -8,4,2 | 52,102,7 58,66,13 67,20,15 76,2,9 90,4,1 | 10,33,3 38,38,8 73,43,3
B 78 | 25,95,8 22,55,14 18,4,9 | 1,82,2 20,97,6 48,100,8 64,83,13 54,62,7 32,53,3 | 32,53,3 56,50,8 68,29,15 55,6,8 30,0,6 6,8,2
C 74 | 63,76,5 68,91,12 54,101,7 27,88,8 9,52,15 13,15,14 35,0,9 58,7,5 75,23,1
D 88 | 27,93,8 24,55,14 20,5,9 | 0,84,2 20,98,7 50,97,9 74,75,14 76,40,14 56,9,8 28,0,7 3,7,2
Đ 88 | 27,93,8 24,55,14 20,5,9 | 0,84,2 20,98,7 50,97,9 74,75,14 76,40,14 56,9,8 28,0,7 3,7,2 | -1,47,5 24,51,9 52,55,2
# This is Eth, U+00D0, which text from the web often has for the letter above.
Ð 88 | 27,93,8 24,55,14 20,5,9 | 0,84,2 20,98,7 50,97,9 74,75,14 76,40,14 56,9,8 28,0,7 3,7,2 | -1,47,5 24,51,9 52,55,2
E 70 | 20,95,8 17,52,14 14,5,9 | 7,93,3 34,97,10 68,102,3 | 17,50,4 36,53,8 56,56,2 | 13,4,7 40,2,11 69,9,1
F 64 | 22,95,8 19,52,14 14,-4,3 | 3,91,3 34,97,11 72,102,3 | 18,50,4 37,53,8 57,56,2
G 84 | 65,77,5 69,91,12 55,101,7 27,88,8 9,52,15 13,16,14 33,2,8 55,12,4 68,38,2 | 70,46,9 69,15,13 63,-16,9 47,-35,1 | 42,43,2 60,47,7 78,48,4
H 88 | 5,94,2 19,99,9 20,58,14 15,8,9 4,-2,2 | 74,103,5 70,88,13 67,45,13 67,11,11 75,1,6 89,11,1 | 3,44,3 40,50,8 72,55,3
I 42 | 8,93,2 23,99,9 23,58,15 19,12,10 6,-1,2
J 50 | 16,92,2 34,99,9 34,55,15 29,2,12 14,-22,7 -6,-17,1
K 80 | 5,94,2 19,99,9 20,58,14 15,8,9 4,-2,2 | 72,100,11 50,73,6 22,49,3 | 30,57,4 46,32,13 66,4,14 88,-6,1
L 68 | 31,103,5 25,88,13 20,48,13 13,7,8 | 4,2,4 18,6,9 40,0,13 58,-6,10 78,-8,1
M 110 | 27,100,8 21,55,7 11,12,6 -3,0,3 | 28,100,8 37,62,14 50,14,8 | 50,12,5 68,56,4 87,100,6 | 88,101,8 88,58,14 90,13,12 98,1,7 112,10,1
N 92 | 22,99,8 19,55,7 12,12,6 -2,0,3 | 22,100,7 38,62,14 56,24,14 68,1,6 | 68,1,5 72,50,5 77,90,7 88,103,9
O 88 | 50,101,3 24,86,9 9,50,15 15,14,13 38,0,8 65,17,7 78,55,11 69,90,11 49,96,6 35,83,1
P 79 | 28,94,8 25,58,15 21,12,11 17,-16,1 | -2,78,2 18,96,7 50,101,9 71,83,15 62,56,9 42,45,5 27,48,1
Q 90 | 50,101,3 24,86,9 9,50,15 15,14,13 38,0,8 65,17,7 78,55,11 69,90,11 49,96,6 35,83,1 | 35,22,2 52,6,9 74,-14,14 100,-19,1
R 82 | 25,95,8 22,55,14 17,2,7 | 0,81,2 20,97,6 48,100,8 66,83,14 56,60,8 28,50,3 | 34,52,4 49,30,13 68,4,14 90,-6,1
S 68 | 58,78,4 62,92,12 47,101,7 23,93,7 18,72,13 39,50,14 55,28,15 45,5,9 20,0,7 0,14,1
T 73 | -6,86,3 10,95,11 44,98,10 76,104,2 | 39,95,8 36,55,15 32,14,11 26,-6,2
U 88 | 2,93,2 16,99,9 15,62,14 14,20,13 30,1,8 52,15,4 67,48,2 | 72,100,8 69,58,14 68,12,11 76,1,6 90,11,1
V 76 | -2,93,2 12,98,9 22,58,15 34,3,8 | 34,1,6 54,40,5 70,80,7 69,100,12
W 114 | -2,93,2 11,98,9 18,56,15 26,3,8 | 26,1,6 42,42,4 55,88,4 | 55,90,8 62,48,14 72,3,8 | 72,1,6 92,40,5 107,80,7 106,100,12
X 80 | 3,95,2 17,97,9 37,54,15 59,8,13 82,0,1 | 72,100,11 40,53,5 12,9,6 -3,0,2
Y 72 | -1,94,2 12,98,9 22,72,14 36,48,8 | 70,100,11 56,72,6 37,46,4 | 37,50,9 35,22,14 30,-5,3
Z 76 | 7,90,3 22,97,11 68,99,7 | 68,99,6 38,52,9 7,5,6 | 6,4,7 38,2,13 78,5,1
0 56 | 30,76,3 13,60,8 7,26,11 21,1,7 40,15,5 47,48,9 39,72,7 27,72,2
1 38 | 4,57,1 14,65,4 23,76,5 | 24,76,8 22,40,11 20,3,8
2 56 | 9,56,6 16,72,5 33,76,7 43,59,11 28,30,6 6,4,4 | 6,3,6 28,3,10 51,7,2
3 54 | 10,65,4 26,76,6 41,65,10 35,49,6 20,41,2 | 20,41,2 37,37,7 43,20,11 29,2,7 13,2,5 3,11,2
4 58 | 33,76,7 18,48,5 4,24,5 | 4,23,5 28,23,8 54,26,2 | 41,64,7 39,32,11 37,-2,5
5 54 | 15,74,5 30,74,9 48,78,2 | 15,74,5 11,44,5 | 11,43,3 29,47,7 43,27,11 30,3,7 14,1,5 3,10,2
6 55 | 42,77,3 21,63,7 8,31,11 19,2,7 38,7,6 45,28,10 32,43,6 13,33,2
7 50 | 4,70,4 22,74,9 48,75,6 | 48,75,5 30,40,8 18,2,10
8 55 | 41,62,3 33,76,5 16,72,6 14,54,9 30,38,10 43,19,10 28,1,6 8,9,6 12,28,4 31,46,3 41,62,3
9 55 | 43,62,3 31,76,5 13,68,8 8,47,10 21,35,6 41,49,2 | 44,68,7 44,42,11 33,13,7 11,-2,2
. 22 | 7,10,3 11,3,11
, 22 | 10,6,10 11,-4,6 3,-16,1
: 24 | 9,46,3 13,39,10 | 8,10,3 12,3,10
; 24 | 9,46,3 13,39,10 | 11,6,10 12,-4,6 4,-16,1
! 30 | 17,95,11 15,62,9 13,27,2 | 9,10,3 13,3,11
? 50 | 7,79,4 22,95,6 41,82,11 32,56,6 21,40,5 20,27,2 | 16,10,3 20,3,11
- 36 | 5,26,4 17,28,8 32,31,2
– 56 | 5,27,4 24,28,7 52,31,2
— 86 | 5,27,4 34,28,7 82,31,2
· 26 | 10,35,3 14,28,10
' 20 | 11,98,9 9,72,2
’ 20 | 10,96,9 11,86,6 3,74,1
‘ 20 | 10,78,9 9,88,6 17,100,1
" 34 | 11,98,9 9,72,2 | 25,98,9 23,72,2
” 36 | 10,96,9 11,86,6 3,74,1 | 25,96,9 26,86,6 18,74,1
“ 36 | 10,78,9 9,88,6 17,100,1 | 25,78,9 24,88,6 32,100,1
( 32 | 29,102,1 13,72,6 8,36,9 13,2,6 25,-24,1
) 34 | 7,102,1 20,74,6 25,38,9 19,4,6 3,-24,1
/ 42 | 38,95,6 21,42,6 3,-12,1
& 72 | 68,2,2 50,12,10 22,55,9 22,80,6 38,86,5 42,68,6 12,36,6 8,12,10 26,1,7 48,16,4 61,44,2

# An accent is shown on a dotted circle, and is drawn around the point where it's attached. Its
# number is how much height it takes, or for the horn, how much width.
◌̀ 22 | -13,19,9 -3,11,8 8,2,1
◌́ 22 | 12,21,10 3,11,7 -7,2,1
◌̃ 18 | -16,4,1 -8,12,6 5,6,7 16,14,1
◌̉ 26 | -8,19,3 1,24,5 8,17,7 4,9,4 -2,2,2
◌̣ 0 | -3,-13,3 2,-20,11
◌̂ 21 | -15,2,1 -7,9,4 1,18,5 | 1,18,5 8,10,8 14,3,3
◌̆ 19 | -14,16,3 -9,6,7 2,3,7 11,8,4 15,17,1
◌̈ 14 | -11,9,3 -8,4,9 | 7,9,3 10,4,9
◌̛ 5 | -4,-9,2 8,-4,4 13,6,6 9,13,8

# Invented charts. Don't observe with them.

chart Chi Cyg
edition 1987
A 3.1
B same as 2021 A
C same as 2021 B
D 6.2 -> same as 2021 C
E same as 2021 D
F 8.5
G 9.2
H 10.3

edition 2021
A 4.2
B 5.4
C 6.4
D 7.3 -> 7.6  # new photometry
E 8.4
F 9.3
G 10.4
H 11.5
J 12.6
K 13.7

chart R CrB
A 5.6
B 6.5
C 7.4
D 8.7
E 9.9
F 11.2
G 12.5

id,village,age,sex,Is your drinking water treated?,How long to the nearest health post?,Did you fish last week?,Do you use a mobile phone?,Has anyone here worked in gold mining?
1,Porto Novo,52,female,Yes,Under an hour,No,No,No
2,Porto Novo,18,female,Yes,Under an hour,No,Yes,No
3,Porto Novo,26,female,Yes,Up to a day,refused,Yes,No
4,Porto Novo,24,female,Yes,Under an hour,No,Yes,refused
5,Porto Novo,48,female,Yes,Under an hour,No,Yes,
6,Porto Novo,28,female,Yes,Under an hour,No,Yes,No
7,Porto Novo,40,female,Yes,Under an hour,No,Yes,No
8,Porto Novo,42,male,Yes,Under an hour,Yes,Yes,refused
9,Porto Novo,74,female,refused,Under an hour,No,No,No
10,Porto Novo,49,female,Yes,Under an hour,Yes,Yes,No
11,Porto Novo,53,female,Yes,Under an hour,Yes,No,No
12,Porto Novo,59,female,Yes,Under an hour,No,Yes,No
13,Porto Novo,24,male,No,Under an hour,Yes,Yes,No
14,Porto Novo,62,female,Yes,Under an hour,No,No,No
15,Porto Novo,49,female,Yes,Under an hour,Yes,No,No
16,Porto Novo,30,male,No,Under an hour,Yes,Yes,No
17,Porto Novo,67,male,Yes,Under an hour,Yes,Yes,No
18,Porto Novo,52,male,Yes,Under an hour,Yes,Yes,No
19,Porto Novo,76,female,No,Under an hour,Yes,No,refused
20,Porto Novo,51,male,Yes,Under an hour,Yes,Yes,No
21,Porto Novo,34,female,Yes,Under an hour,No,Yes,No
22,Porto Novo,48,female,Yes,Under an hour,No,No,No
23,Porto Novo,66,female,No,Up to a day,Yes,Yes,No
24,Porto Novo,38,male,Yes,Under an hour,Yes,Yes,refused
25,Porto Novo,23,female,Yes,Under an hour,No,Yes,No
26,Porto Novo,76,female,No,Under an hour,No,No,refused
27,Porto Novo,64,male,Yes,Under an hour,Yes,No,No
28,Porto Novo,53,female,No,Under an hour,No,Yes,refused
29,Porto Novo,30,female,Yes,Under an hour,No,Yes,No
30,Porto Novo,48,female,Yes,Under an hour,No,refused,refused
31,Porto Novo,55,male,Yes,Under an hour,Yes,Yes,No
32,Porto Novo,25,female,Yes,Under an hour,No,Yes,No
33,Porto Novo,27,female,Yes,Up to a day,No,No,Yes
34,Porto Novo,19,female,No,Under an hour,No,Yes,No
35,Porto Novo,79,male,Yes,Under an hour,Yes,No,No
36,Porto Novo,53,male,Yes,Under an hour,Yes,Yes,No
37,Porto Novo,45,female,Yes,Under an hour,No,Yes,No
38,Porto Novo,29,female,Yes,Under an hour,Yes,Yes,No
39,Porto Novo,45,female,Yes,Under an hour,No,No,No
40,Porto Novo,79,female,Yes,Under an hour,No,No,No
41,Porto Novo,55,female,Yes,Under an hour,No,Yes,No
42,Porto Novo,29,male,Yes,Under an hour,Yes,Yes,No
43,Porto Novo,50,female,Yes,Under an hour,No,Yes,No
44,Porto Novo,68,male,Yes,Under an hour,Yes,No,No
45,Porto Novo,33,male,Yes,Under an hour,Yes,Yes,No
46,Porto Novo,32,female,Yes,Under an hour,No,Yes,refused
47,Porto Novo,66,female,Yes,Under an hour,Yes,No,No
48,Porto Novo,21,male,Yes,Under an hour,Yes,Yes,No
49,Porto Novo,64,female,Yes,Under an hour,Yes,No,refused
50,Porto Novo,41,female,Yes,Under an hour,No,No,No
51,Porto Novo,18,female,Yes,Under an hour,Yes,Yes,No
52,Porto Novo,28,male,Yes,Under an hour,Yes,No,No
53,Porto Novo,54,male,Yes,Under an hour,No,No,No
54,Porto Novo,50,female,No,Under an hour,No,No,No
55,Porto Novo,45,female,Yes,Under an hour,No,Yes,No
56,Porto Novo,83,male,Yes,Under an hour,Yes,No,
57,Porto Novo,25,female,Yes,Under an hour,No,Yes,No
58,Porto Novo,70,female,Yes,Under an hour,No,No,No
59,Porto Novo,82,male,Yes,Under an hour,Yes,No,No
60,Porto Novo,56,female,Yes,Under an hour,No,Yes,No
61,Porto Novo,26,male,,Under an hour,Yes,Yes,No
62,Porto Novo,34,male,Yes,Up to a day,Yes,Yes,No
63,Porto Novo,74,female,Yes,Under an hour,No,No,refused
64,Porto Novo,61,male,Yes,Under an hour,Yes,No,No
65,Porto Novo,24,male,,Under an hour,Yes,Yes,No
66,Porto Novo,25,male,No,Under an hour,Yes,Yes,No
67,Porto Novo,72,female,Yes,Under an hour,No,No,refused
68,Porto Novo,41,female,Yes,Under an hour,No,Yes,refused
69,Porto Novo,29,male,Yes,Up to a day,Yes,Yes,No
70,Porto Novo,48,female,Yes,Up to a day,No,No,refused
71,Porto Novo,46,female,Yes,Under an hour,No,No,No
72,Porto Novo,38,female,No,Under an hour,No,No,No
73,Porto Novo,57,male,Yes,Under an hour,Yes,Yes,No
74,Porto Novo,55,female,Yes,Under an hour,No,Yes,No
75,Porto Novo,56,female,Yes,Under an hour,Yes,No,refused
76,Porto Novo,28,female,Yes,Under an hour,No,Yes,No
77,Porto Novo,70,male,Yes,Under an hour,Yes,No,No
78,Porto Novo,43,female,Yes,Under an hour,No,Yes,refused
79,Porto Novo,47,female,Yes,Under an hour,No,Yes,Yes
80,Porto Novo,46,male,Yes,Under an hour,Yes,No,No
81,Porto Novo,69,female,Yes,Under an hour,refused,No,No
82,Porto Novo,52,female,,refused,No,Yes,No
83,Porto Novo,52,female,Yes,Under an hour,Yes,Yes,No
84,Porto Novo,62,female,Yes,Up to a day,No,No,No
85,Porto Novo,18,female,Yes,Under an hour,No,Yes,refused
86,Porto Novo,52,female,Yes,Under an hour,No,Yes,No
87,Porto Novo,53,male,No,Under an hour,Yes,No,No
88,Porto Novo,49,female,Yes,Under an hour,No,Yes,No
89,Porto Novo,32,female,Yes,Under an hour,No,Yes,refused
90,Porto Novo,38,male,Yes,Under an hour,Yes,No,refused
91,Porto Novo,75,female,Yes,Under an hour,No,No,Yes
92,Porto Novo,32,female,Yes,Under an hour,No,Yes,No
93,Porto Novo,40,female,,Under an hour,No,Yes,refused
94,Porto Novo,71,female,Yes,Under an hour,No,No,No
95,Porto Novo,41,female,Yes,Under an hour,refused,Yes,No
96,Porto Novo,63,male,Yes,Under an hour,Yes,No,No
97,Porto Novo,33,female,Yes,Under an hour,Yes,Yes,No
98,Porto Novo,71,female,refused,Under an hour,No,No,No
99,Porto Novo,71,male,Yes,Under an hour,Yes,Yes,No
100,Porto Novo,53,male,No,Under an hour,Yes,No,No
101,Porto Novo,64,female,No,Under an hour,No,No,No
102,Porto Novo,80,female,Yes,Under an hour,Yes,No,No
103,Porto Novo,27,female,No,Under an hour,No,Yes,No
104,Porto Novo,44,female,Yes,Up to a day,No,No,No
105,Porto Novo,67,female,Yes,Under an hour,No,No,Yes
106,Porto Novo,48,male,Yes,Up to a day,Yes,No,refused
107,Porto Novo,81,male,Yes,Under an hour,No,No,No
108,Porto Novo,50,female,Yes,Under an hour,Yes,Yes,No
109,Porto Novo,29,male,Yes,Under an hour,Yes,Yes,refused
110,Porto Novo,48,female,Yes,Under an hour,No,Yes,No
111,Porto Novo,21,female,No,Under an hour,No,Yes,No
112,Porto Novo,77,male,Yes,Under an hour,Yes,No,refused
113,Porto Novo,20,male,Yes,Under an hour,Yes,Yes,No
114,Porto Novo,52,male,refused,Under an hour,Yes,Yes,No
115,Porto Novo,64,male,Yes,Under an hour,Yes,No,refused
116,Porto Novo,77,male,Yes,Under an hour,Yes,No,No
117,Porto Novo,62,female,Yes,Under an hour,No,Yes,No
118,Porto Novo,42,female,Yes,Under an hour,No,Yes,refused
119,Porto Novo,43,male,Yes,Under an hour,Yes,No,No
120,Porto Novo,34,female,No,Under an hour,No,Yes,No
121,Porto Novo,20,female,Yes,Under an hour,Yes,Yes,refused
122,Porto Novo,58,female,Yes,Under an hour,No,Yes,No
123,Porto Novo,34,female,Yes,Under an hour,No,Yes,No
124,Porto Novo,56,female,Yes,Under an hour,No,Yes,refused
125,Porto Novo,35,female,Yes,Under an hour,No,Yes,No
126,Porto Novo,49,male,Yes,Up to a day,Yes,,No
127,Porto Novo,55,male,Yes,Under an hour,Yes,Yes,refused
128,Porto Novo,30,female,Yes,Under an hour,No,Yes,No
129,Porto Novo,67,male,No,Under an hour,Yes,No,No
130,Porto Novo,68,male,No,Under an hour,Yes,No,No
131,Porto Novo,33,male,Yes,Up to a day,Yes,Yes,No
132,Porto Novo,35,female,Yes,Under an hour,Yes,No,No
133,Porto Novo,42,female,Yes,Under an hour,No,No,No
134,Porto Novo,43,male,Yes,Under an hour,Yes,No,No
135,Porto Novo,31,female,No,refused,Yes,Yes,No
136,Porto Novo,36,female,No,Under an hour,No,Yes,No
137,Porto Novo,73,male,Yes,Under an hour,Yes,Yes,No
138,Porto Novo,76,male,Yes,Under an hour,Yes,No,No
139,Porto Novo,53,male,No,Under an hour,Yes,No,refused
140,Porto Novo,58,female,Yes,Under an hour,No,Yes,No
141,Porto Novo,56,male,Yes,Under an hour,Yes,No,No
142,Porto Novo,39,female,Yes,Under an hour,Yes,No,refused
143,Porto Novo,43,male,Yes,Up to a day,Yes,No,No
144,Porto Novo,52,female,Yes,Under an hour,No,Yes,No
145,Porto Novo,33,male,Yes,Up to a day,No,Yes,refused
146,Porto Novo,18,female,Yes,Under an hour,No,Yes,refused
147,Porto Novo,27,female,Yes,Under an hour,No,Yes,No
148,Porto Novo,44,female,Yes,Under an hour,No,Yes,No
149,Porto Novo,24,male,Yes,Under an hour,Yes,Yes,No
150,Porto Novo,19,female,Yes,Under an hour,No,refused,refused
151,São Francisco,24,female,No,Up to a day,No,Yes,No
152,São Francisco,28,female,Yes,Up to a day,No,Yes,refused
153,São Francisco,43,female,Yes,Under an hour,No,Yes,Yes
154,São Francisco,46,female,Yes,Under an hour,No,No,refused
155,São Francisco,39,female,Yes,Under an hour,No,Yes,No
156,São Francisco,19,female,Yes,Under an hour,No,Yes,refused
157,São Francisco,27,male,Yes,Up to a day,Yes,Yes,No
158,São Francisco,83,female,No,Under an hour,No,No,No
159,São Francisco,68,female,Yes,Under an hour,Yes,No,No
160,São Francisco,refused,female,refused,Up to a day,refused,No,No
161,São Francisco,65,male,Yes,Up to a day,Yes,No,refused
162,São Francisco,73,female,Yes,Under an hour,No,No,Yes
163,São Francisco,18,female,No,Under an hour,No,Yes,refused
164,São Francisco,74,female,Yes,Under an hour,Yes,No,No
165,São Francisco,54,female,Yes,Up to a day,No,Yes,refused
166,São Francisco,59,female,No,Under an hour,Yes,Yes,No
167,São Francisco,44,female,No,Under an hour,No,No,refused
168,São Francisco,65,female,Yes,Under an hour,No,No,No
169,São Francisco,59,female,No,Under an hour,No,No,No
170,São Francisco,84,male,No,Under an hour,Yes,No,No
171,São Francisco,43,female,Yes,Under an hour,No,No,No
172,São Francisco,48,female,Yes,Under an hour,No,Yes,No
173,São Francisco,68,female,Yes,Up to a day,No,No,No
174,São Francisco,64,male,Yes,Under an hour,Yes,No,refused
175,São Francisco,23,female,Yes,Under an hour,No,Yes,No
176,São Francisco,28,female,Yes,Up to a day,Yes,Yes,refused
177,São Francisco,82,male,No,Under an hour,Yes,No,No
178,São Francisco,71,female,Yes,Under an hour,No,No,refused
179,São Francisco,35,female,Yes,Under an hour,refused,No,No
180,São Francisco,28,male,No,Under an hour,Yes,Yes,No
181,São Francisco,38,female,Yes,Up to a day,No,No,refused
182,São Francisco,47,female,Yes,Under an hour,No,Yes,No
183,São Francisco,44,female,Yes,Up to a day,No,Yes,No
184,São Francisco,56,female,Yes,Under an hour,No,Yes,No
185,São Francisco,84,female,Yes,Under an hour,No,No,No
186,São Francisco,25,male,Yes,Under an hour,Yes,Yes,No
187,São Francisco,34,female,Yes,Under an hour,No,Yes,No
188,São Francisco,68,male,Yes,Under an hour,Yes,No,refused
189,São Francisco,63,male,No,Up to a day,Yes,No,No
190,São Francisco,57,female,Yes,Under an hour,No,Yes,No
191,São Francisco,48,female,Yes,Under an hour,No,Yes,Yes
192,São Francisco,32,female,Yes,Under an hour,No,Yes,No
193,São Francisco,57,male,Yes,Up to a day,Yes,No,No
194,São Francisco,35,male,Yes,Under an hour,Yes,No,No
195,São Francisco,19,female,Yes,Under an hour,No,Yes,Yes
196,São Francisco,44,female,No,Under an hour,Yes,Yes,No
197,São Francisco,60,female,Yes,Up to a day,,No,refused
198,São Francisco,83,female,No,Under an hour,No,,No
199,São Francisco,33,female,Yes,Under an hour,No,Yes,Yes
200,São Francisco,46,female,No,Under an hour,No,Yes,No
201,São Francisco,37,female,Yes,Up to a day,No,No,No
202,São Francisco,43,female,No,Under an hour,Yes,Yes,Yes
203,São Francisco,72,female,Yes,Up to a day,No,No,refused
204,São Francisco,26,female,Yes,Under an hour,No,Yes,refused
205,São Francisco,41,female,Yes,Under an hour,No,No,No
206,São Francisco,74,male,Yes,Under an hour,Yes,No,No
207,São Francisco,31,female,No,Up to a day,Yes,Yes,refused
208,São Francisco,20,female,Yes,Under an hour,No,Yes,refused
209,São Francisco,58,female,Yes,Under an hour,No,Yes,refused
210,São Francisco,25,male,No,Up to a day,No,Yes,No
211,São Francisco,42,female,Yes,Up to a day,Yes,Yes,No
212,São Francisco,44,female,Yes,Under an hour,Yes,Yes,No
213,São Francisco,33,female,Yes,Under an hour,No,Yes,No
214,São Francisco,76,female,refused,Under an hour,No,No,No
215,São Francisco,37,female,Yes,Under an hour,Yes,Yes,No
216,São Francisco,49,female,Yes,Under an hour,No,Yes,No
217,São Francisco,61,female,No,Under an hour,No,No,No
218,São Francisco,57,male,Yes,Up to a day,Yes,Yes,refused
219,São Francisco,38,male,No,Up to a day,Yes,No,Yes
220,São Francisco,19,female,Yes,Under an hour,No,Yes,refused
221,São Francisco,34,female,Yes,Up to a day,No,Yes,refused
222,São Francisco,68,female,Yes,Under an hour,No,Yes,Yes
223,São Francisco,40,female,Yes,Up to a day,No,Yes,No
224,São Francisco,35,male,Yes,Under an hour,Yes,No,No
225,São Francisco,31,female,Yes,Under an hour,No,Yes,Yes
226,São Francisco,59,female,No,Under an hour,No,Yes,No
227,São Francisco,62,male,Yes,Under an hour,Yes,No,No
228,São Francisco,37,male,Yes,Under an hour,Yes,Yes,No
229,Boca do Lago,55,male,Yes,More than a day,Yes,No,No
230,Boca do Lago,70,female,No,Up to a day,No,No,No
231,Boca do Lago,54,female,No,Up to a day,No,Yes,Yes
232,Boca do Lago,83,male,No,Up to a day,Yes,Yes,refused
233,Boca do Lago,47,female,No,Up to a day,No,No,No
234,Boca do Lago,35,female,Yes,Up to a day,Yes,No,refused
235,Boca do Lago,42,male,No,Up to a day,Yes,No,Yes
236,Boca do Lago,31,female,No,Up to a day,No,Yes,Yes
237,Boca do Lago,66,female,No,Under an hour,No,No,Yes
238,Boca do Lago,63,female,Yes,Up to a day,No,No,No
239,Boca do Lago,73,female,Yes,Up to a day,No,No,No
240,Boca do Lago,58,male,No,Up to a day,Yes,Yes,No
241,Boca do Lago,48,male,Yes,Under an hour,Yes,Yes,No
242,Boca do Lago,19,male,Yes,Up to a day,Yes,Yes,No
243,Boca do Lago,36,female,No,Up to a day,Yes,No,refused
244,Boca do Lago,65,male,Yes,Up to a day,Yes,No,No
245,Boca do Lago,74,female,No,Under an hour,Yes,No,No
246,Boca do Lago,56,female,Yes,Up to a day,No,Yes,No
247,Boca do Lago,55,female,Yes,Up to a day,No,Yes,Yes
248,Boca do Lago,71,female,No,Up to a day,No,No,refused
249,Boca do Lago,80,male,Yes,Under an hour,Yes,No,No
250,Boca do Lago,19,male,Yes,Up to a day,Yes,Yes,No
251,Boca do Lago,54,female,Yes,Under an hour,No,No,Yes
252,Boca do Lago,33,female,Yes,Up to a day,No,Yes,No
253,Boca do Lago,50,female,Yes,Up to a day,Yes,No,refused
254,Boca do Lago,25,female,No,Up to a day,No,Yes,Yes
255,Boca do Lago,27,male,refused,Up to a day,Yes,Yes,Yes
256,Boca do Lago,75,female,Yes,Up to a day,No,No,No
257,Boca do Lago,71,male,No,Under an hour,Yes,No,refused
258,Boca do Lago,79,female,Yes,Under an hour,No,No,Yes
259,Boca do Lago,33,female,No,Under an hour,Yes,Yes,No
260,Boca do Lago,22,female,Yes,Under an hour,No,Yes,Yes
261,Boca do Lago,36,female,Yes,Up to a day,Yes,Yes,refused
262,Boca do Lago,36,female,Yes,Up to a day,No,Yes,No
263,Boca do Lago,79,female,Yes,Up to a day,Yes,No,Yes
264,Boca do Lago,63,male,Yes,Under an hour,Yes,No,No
265,Santa Luzia,29,female,No,Up to a day,No,Yes,refused
266,Santa Luzia,29,female,No,Up to a day,No,Yes,Yes
267,Santa Luzia,40,female,No,Up to a day,No,Yes,No
268,Santa Luzia,51,female,Yes,Up to a day,refused,No,Yes
269,Santa Luzia,56,male,refused,Up to a day,Yes,No,No
270,Santa Luzia,61,male,No,Up to a day,Yes,No,No
271,Santa Luzia,52,female,No,Up to a day,No,No,Yes
272,Santa Luzia,62,male,Yes,More than a day,Yes,No,refused
273,Santa Luzia,36,male,No,Up to a day,Yes,Yes,Yes
274,Santa Luzia,29,male,Yes,Up to a day,Yes,Yes,No
275,Santa Luzia,59,female,Yes,More than a day,No,No,No
276,Santa Luzia,62,male,No,Up to a day,Yes,No,Yes
277,Santa Luzia,68,female,Yes,Up to a day,No,No,refused
278,Santa Luzia,36,female,No,Up to a day,No,Yes,refused
279,Santa Luzia,50,male,Yes,Up to a day,Yes,No,Yes
280,Santa Luzia,24,female,No,More than a day,No,Yes,No
281,Santa Luzia,32,female,No,More than a day,,Yes,refused
282,Santa Luzia,28,female,No,Up to a day,No,Yes,No
283,Santa Luzia,65,male,No,Up to a day,Yes,No,refused
284,Santa Luzia,57,male,No,Up to a day,Yes,refused,Yes
285,Santa Luzia,77,female,Yes,Up to a day,No,No,No
286,Igarapé Preto,38,male,No,More than a day,Yes,refused,refused
287,Igarapé Preto,75,male,No,Up to a day,Yes,No,refused
288,Igarapé Preto,35,male,No,More than a day,Yes,No,Yes
289,Igarapé Preto,40,female,No,Up to a day,No,No,Yes
290,Igarapé Preto,41,female,Yes,More than a day,No,No,No
291,Igarapé Preto,56,female,No,More than a day,No,No,Yes
292,Igarapé Preto,59,female,No,More than a day,No,Yes,Yes
293,Alto Jauari,40,female,No,More than a day,Yes,No,refused
294,Alto Jauari,34,female,No,More than a day,No,Yes,Yes
295,Alto Jauari,20,female,No,More than a day,Yes,Yes,No
296,Alto Jauari,82,female,No,Up to a day,No,No,Yes

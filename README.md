# Who the Survey Speaks For

A full-screen terminal program that weights a survey of river communities, and shows when a confident percentage rests on a handful of interviews.

# Motions for the Assembly

An HTTP service that carries citizens' motions through legal review to an open-air vote.

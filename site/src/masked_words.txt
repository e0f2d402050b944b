ARSE ARSEHOLE ASS ASSES ASSHOLE BASTARD BITCH BITCHES BOLLOCKS CHINK CHINKS CLIT COCK COCKS COON
COONS CRAP CUM CUNT CUNTS DAGO DAGOS DICK DICKS DYKE DYKES FAG FAGGOT FAGGOTS FAGS FUCK FUCKED
FUCKER FUCKING FUCKS GOOK GOOKS HOMO HOMOS JAP JAPS JIZZ KIKE KIKES NEGRO NIGGA NIGGAS NIGGER
NIGGERS PAKI PAKIS PISS PISSED PORN PRICK PUSSY RETARD RETARDS SHAG SHAT SHIT SHITE SHITS SHITTY
SLUT SLUTS SPAZ SPIC SPICS TIT TITS TRANNY TURD TWAT TWATS WANK WANKER WHORE WHORES WOG WOGS WOP
WOPS

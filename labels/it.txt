# Italian
from = Da | Mittente
date = Data
sent = Inviato
to = A
cc = Cc
subject = Oggetto
other = Rispondi a | Ccn | Priorità | Allegati
separator = Messaggio inoltrato | Messaggio originale | Inizio messaggio inoltrato
reply = Il {date} {sender} ha scritto:
greeting = Gentile | Buongiorno | Buonasera | Salve | Ciao
closing = Cordiali saluti | Distinti saluti | Saluti | Cordialmente | Grazie

january = gennaio | gen
february = febbraio | feb
march = marzo | mar
april = aprile | apr
may = maggio | mag
june = giugno | giu
july = luglio | lug
august = agosto | ago
september = settembre | set
october = ottobre | ott
november = novembre | nov
december = dicembre | dic

date-word = lunedì | martedì | mercoledì | giovedì | venerdì | sabato | domenica
date-word = lun | mar | mer | gio | ven | sab | dom
date-word = il | giorno | alle | ore | º

date-order = day-first

# French
from = De | Expéditeur
date = Date
sent = Envoyé | Envoyé le
to = À | Pour | Destinataire
cc = Cc | Copie à
subject = Objet | Sujet
other = Répondre à | Cci | Importance | Pièce jointe | Pièces jointes
separator = Message transféré | Message d'origine | Message original | Mail original
separator = Début du message transféré | Début du message réexpédié
reply = Le {date} {sender} a écrit :
greeting = Bonjour | Bonsoir | Cher | Chère | Madame | Monsieur
closing = Cordialement | Bien cordialement | Bien à vous | Sincères salutations
closing = Meilleures salutations | Merci

january = janvier | janv
february = février | févr | fév
march = mars
april = avril | avr
may = mai
june = juin
july = juillet | juil
august = août
september = septembre | sept
october = octobre | oct
november = novembre | nov
december = décembre | déc

date-word = lundi | mardi | mercredi | jeudi | vendredi | samedi | dimanche
date-word = lun | mar | mer | jeu | ven | sam | dim
date-word = à | le | er | h

date-order = day-first

# Spanish
from = De
date = Fecha
sent = Enviado | Enviado el
to = Para
cc = Cc
subject = Asunto
other = Responder a | Cco | Importancia | Datos adjuntos
separator = Mensaje reenviado | Mensaje original | Inicio del mensaje reenviado
reply = El {date} {sender} escribió:
greeting = Hola | Estimado | Estimada | Buenos | Buenas
closing = Saludos | Un saludo | Saludos cordiales | Un cordial saludo | Atentamente | Gracias

january = enero | ene
february = febrero | feb
march = marzo | mar
april = abril | abr
may = mayo | may
june = junio | jun
july = julio | jul
august = agosto | ago
september = septiembre | setiembre | sep | sept
october = octubre | oct
november = noviembre | nov
december = diciembre | dic

date-word = lunes | martes | miércoles | jueves | viernes | sábado | domingo
date-word = lun | mar | mié | jue | vie | sáb | dom | lu | ma | mi | ju | vi | sá | do
date-word = el | día | de | del | a la | a las | º

date-order = day-first

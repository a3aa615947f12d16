# Portuguese
from = De
date = Data
sent = Enviado | Enviada | Enviada em | Enviado em
to = Para
cc = Cc
subject = Assunto
other = Responder a | Cco | Prioridade | Anexos
separator = Mensagem encaminhada | Mensagem reencaminhada | Mensagem original
separator = Início da mensagem encaminhada | Início da mensagem reencaminhada
reply = Em {date} {sender} escreveu: | {sender} escreveu no dia {date}:
greeting = Olá | Prezado | Prezada | Caro | Cara
closing = Atenciosamente | Cumprimentos | Com os melhores cumprimentos | Obrigado | Obrigada

january = janeiro | jan
february = fevereiro | fev
march = março | mar
april = abril | abr
may = maio | mai
june = junho | jun
july = julho | jul
august = agosto | ago
september = setembro | set
october = outubro | out
november = novembro | nov
december = dezembro | dez

date-word = segunda-feira | terça-feira | quarta-feira | quinta-feira | sexta-feira
date-word = sábado | domingo | seg | ter | qua | qui | sex | sáb | dom
date-word = em | no | dia | de | às | à(s) | º

date-order = day-first
zone = BRT -0300

# English. The format of these lists is described in README.md.
from = From
date = Date
sent = Sent
to = To
cc = Cc
subject = Subject
other = Bcc | Reply-To | Importance | Attachment | Attachments | Sensitivity | Organization
other = Sender | Resent-From | Resent-Date | Resent-To
technical = Message-ID | In-Reply-To | References | Return-Path | MIME-Version | Content-Type
technical = Content-Transfer-Encoding | X-Mailer | User-Agent
separator = Forwarded message | Original message | Begin forwarded message | Reply message
reply = On {date} {sender} wrote: | {sender} wrote on {date}: | {sender} wrote:
greeting = Dear | Hi | Hello | Good
closing = Regards | Kind regards | Best regards | Warm regards | With kind regards | Best wishes
closing = Best | Sincerely | Yours sincerely | Yours faithfully | Cheers | Thanks | Many thanks
closing = Thank you | Thanks and regards

january = January | Jan
february = February | Feb
march = March | Mar
april = April | Apr
may = May
june = June | Jun
july = July | Jul
august = August | Aug
september = September | Sep | Sept
october = October | Oct
november = November | Nov
december = December | Dec

date-word = Monday | Tuesday | Wednesday | Thursday | Friday | Saturday | Sunday
date-word = Mon | Tue | Tues | Wed | Weds | Thu | Thur | Thurs | Fri | Sat | Sun
date-word = at | on | of | the | st | nd | rd | th | T

am = AM
pm = PM

# Names with several common meanings, such as CST, IST, AST and BST, are left out on purpose.
zone = UT +0000 | UTC +0000 | GMT +0000 | Z +0000
zone = WET +0000 | WEST +0100 | CET +0100 | CEST +0200 | EET +0200 | EEST +0300 | MSK +0300
zone = EST -0500 | EDT -0400 | MST -0700 | MDT -0600 | PST -0800 | PDT -0700 | HST -1000
zone = SAST +0200 | HKT +0800 | SGT +0800 | JST +0900 | KST +0900
zone = AWST +0800 | AEST +1000 | AEDT +1100 | NZST +1200 | NZDT +1300

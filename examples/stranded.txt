From: Ann Lee <ann@lee.example>
Date: Wed, 4 Mar 2026 00:40:00 +0100
To: Night desk <night@agency.example>
Subject: Fwd: Stranded in Munich

The hotel has let my room go. Can you find me a bed tonight?

Kind regards,
Ann Lee
+44 20 7946 0000

---------- Forwarded message ---------
Von: Hotel Isartor <empfang@isartor.example>
Gesendet: Dienstag, 3. März 2026 23:55
An: Ann Lee <ann@lee.example>
Betreff: AW: Late arrival

We could only hold the room until 23:00, and are now full.

Mit freundlichen Grüßen
Hotel Isartor

Diese E-Mail enthält vertrauliche Informationen. Wenn Sie nicht der
richtige Adressat sind, informieren Sie bitte den Absender.

Am 03.03.2026 um 14:10 schrieb Ann Lee:
> I'll be late, see below. The old booking just said
> From: 15:00, so I hope that's fine.
>
> Kind regards,
> Ann Lee
> +44 20 7946 0000
>
> Début du message transféré :
>
>> De : Air Azur <info@azur.example>
>> Date : 3 mars 2026 à 18:02:00 UTC+1
>> Objet : Vol AZ1422 annulé
>>
>> Your flight is cancelled. We have rebooked you on AZ1822:
>>
>> From: Paris (CDG)
>> To: Munich (MUC)
>> Date: 3 March 2026 21:45
>
> On Mon, Mar 2, 2026 at 9:15 AM Hotel Isartor <
> empfang@isartor.example> wrote:
>> Your room for 3 March is confirmed.
>>
>> Mit freundlichen Grüßen
>> Hotel Isartor
>>
>> Diese E-Mail enthält vertrauliche Informationen. Wenn Sie
>> nicht der richtige Adressat sind, informieren Sie bitte den
>> Absender.

code,language,phrase,start,end,words
en,English,letter,0,2600,Has your renewal letter arrived?
en,English,sign-in,3400,5200,Sign in to the portal
en,English,form,5400,7200,and fill in the form.
en,English,photo,8000,9700,"Add a recent photo,"
en,English,address,9900,12500,along with proof of your address.
en,English,fee,13300,15000,Pay the renewal fee
en,English,send,15200,17800,before you send your application.
en,English,delivery,18600,20900,Your new card comes by post.
ar,Arabic,letter,0,2400,هل وصلتك رسالة التجديد؟
ar,Arabic,sign-in,3200,5600,سجّل الدخول إلى البوابة
ar,Arabic,form,5800,7600,واملأ الاستمارة.
ar,Arabic,photo,8400,10100,أرفق صورة حديثة
ar,Arabic,address,10300,12100,مع إثبات العنوان.
ar,Arabic,fee,12900,14200,ادفع الرسوم
ar,Arabic,send,14400,16100,قبل إرسال طلبك.
ar,Arabic,delivery,16900,19800,ستصلك بطاقتك الجديدة بالبريد.
fr,French,letter,0,3700,Vous avez reçu votre courrier de renouvellement ?
fr,French,form,4500,6500,Remplissez le formulaire
fr,French,sign-in,6700,9500,après vous être connecté au portail.
fr,French,photo,10300,12500,"Ajoutez une photo récente,"
fr,French,address,12700,15600,ainsi qu’un justificatif de domicile.
fr,French,fee,16400,18600,Réglez les frais de dossier
fr,French,send,18800,21200,avant d’envoyer votre demande.
fr,French,delivery,22000,25300,Votre nouvelle carte arrivera par la poste.
de,German,letter,0,3400,Haben Sie Ihr Erinnerungsschreiben erhalten?
de,German,sign-in,4200,6500,Melden Sie sich im Portal an
de,German,form,6700,9300,und füllen Sie das Formular aus.
de,German,address,10100,13100,Laden Sie neben einem Wohnsitznachweis
de,German,photo,13300,15700,auch ein aktuelles Foto hoch.
de,German,fee,16500,18500,"Bezahlen Sie die Gebühr,"
de,German,send,18700,21100,bevor Sie den Antrag absenden.
de,German,delivery,21900,24500,Ihr neuer Ausweis kommt per Post.
el,Greek,letter,0,2400,Λάβατε την επιστολή ανανέωσης;
el,Greek,sign-in,3200,5000,Συνδεθείτε στην πύλη
el,Greek,form,5200,7300,και συμπληρώστε τη φόρμα.
el,Greek,photo,8100,10800,"Προσθέστε μια πρόσφατη φωτογραφία,"
el,Greek,address,11000,13400,μαζί με αποδεικτικό κατοικίας.
el,Greek,fee,14200,16000,Πληρώστε το παράβολο
el,Greek,send,16200,18600,πριν υποβάλετε την αίτησή σας.
el,Greek,delivery,19400,22400,Η νέα σας κάρτα θα έρθει ταχυδρομικώς.
it,Italian,letter,0,2800,Hai ricevuto la lettera di rinnovo?
it,Italian,sign-in,3600,5200,Accedi al portale
it,Italian,form,5400,7200,e compila il modulo.
it,Italian,photo,8000,10200,"Aggiungi una foto recente,"
it,Italian,address,10400,13400,insieme a un certificato di residenza.
it,Italian,fee,14200,15800,Paga il contributo
it,Italian,send,16000,18300,prima di inviare la domanda.
it,Italian,delivery,19100,21800,La nuova carta arriverà per posta.
pl,Polish,letter,0,2600,Masz już pismo o wymianie dowodu?
pl,Polish,sign-in,3400,5300,Zaloguj się do portalu
pl,Polish,form,5500,7300,i wypełnij formularz.
pl,Polish,photo,8100,10000,Dodaj aktualne zdjęcie
pl,Polish,address,10200,12400,oraz potwierdzenie adresu.
pl,Polish,send,13200,15200,Przed wysłaniem wniosku
pl,Polish,fee,15400,16700,wnieś opłatę.
pl,Polish,delivery,17500,19800,Nowy dowód otrzymasz pocztą.
pt,Portuguese,letter,0,2600,Já recebeu a carta de renovação?
pt,Portuguese,sign-in,3400,5400,Inicie sessão no portal
pt,Portuguese,form,5600,7600,e preencha o formulário.
pt,Portuguese,photo,8400,10700,Junte uma fotografia recente
pt,Portuguese,address,10900,13200,e um comprovativo de morada.
pt,Portuguese,fee,14000,15200,Pague a taxa
pt,Portuguese,send,15400,17500,antes de enviar o pedido.
pt,Portuguese,delivery,18300,20900,O novo cartão chega pelo correio.
es,Spanish,letter,0,2800,¿Ha recibido su carta de renovación?
es,Spanish,sign-in,3600,5800,Inicie sesión en el portal
es,Spanish,form,6000,8000,y rellene el formulario.
es,Spanish,photo,8800,11400,"Adjunte una fotografía reciente,"
es,Spanish,address,11600,14700,junto con un justificante de domicilio.
es,Spanish,fee,15500,17700,Pague la tasa de renovación
es,Spanish,send,17900,20300,antes de enviar su solicitud.
es,Spanish,delivery,21100,24500,Recibirá su nueva tarjeta por correo postal.
tr,Turkish,letter,0,3000,Yenileme mektubunuz elinize ulaştı mı?
tr,Turkish,sign-in,3800,5100,Portala girin
tr,Turkish,form,5300,7600,ve başvuru formunu doldurun.
tr,Turkish,address,8400,10800,İkametgâh belgenizle birlikte
tr,Turkish,photo,11000,13300,güncel bir fotoğraf ekleyin.
tr,Turkish,send,14100,16400,Başvurunuzu göndermeden önce
tr,Turkish,fee,16600,18700,yenileme ücretini ödeyin.
tr,Turkish,delivery,19500,22800,Yeni kartınız postayla adresinize gelecek.
uk,Ukrainian,letter,0,2600,Отримали лист про заміну картки?
uk,Ukrainian,sign-in,3400,5000,Увійдіть на портал
uk,Ukrainian,form,5200,6800,і заповніть форму.
uk,Ukrainian,address,7600,10000,Разом із підтвердженням адреси
uk,Ukrainian,photo,10200,11800,додайте нове фото.
uk,Ukrainian,fee,12600,14000,"Сплатіть збір,"
uk,Ukrainian,send,14200,16300,перш ніж надіслати заяву.
uk,Ukrainian,delivery,17100,19300,Нова картка надійде поштою.
vi,Vietnamese,letter,0,3000,Bạn đã nhận được thư báo gia hạn chưa?
vi,Vietnamese,sign-in,3800,6300,Hãy đăng nhập cổng dịch vụ công
vi,Vietnamese,form,6500,8300,và điền vào mẫu đơn.
vi,Vietnamese,photo,9100,10900,Đính kèm ảnh mới chụp
vi,Vietnamese,address,11100,13300,cùng giấy xác nhận cư trú.
vi,Vietnamese,fee,14100,15700,Thanh toán lệ phí
vi,Vietnamese,send,15900,17700,trước khi nộp hồ sơ.
vi,Vietnamese,delivery,18500,21100,Thẻ mới sẽ được gửi qua bưu điện.

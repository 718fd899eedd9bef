# A small conversation exercise. It can only go forward, and it keeps its bill in a file.
say() { printf '%s\n> ' "$1"; read -r answer || exit; }

echo "It's $(date +%T) in a café in Lyon."
say 'Bonjour ! Un thé ou un café ?'
until [ "$answer" = thé ] || [ "$answer" = café ]; do say 'Pardon ? Thé ou café ?'; done
echo "un $answer" >> bill

if [ "$answer" = thé ]; then say 'Avec du lait ?'; else say 'Avec du sucre ?'; fi
if [ "$answer" = oui ]; then echo 'un supplément' >> bill; fi
echo "Voilà : $(paste -s -d + bill). Merci !"

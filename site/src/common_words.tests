// Some 900 of the commonest words in English, written down apart from the vocabulary.
import ./endings { with_ending, with_ing, with_s }
import ./songbook { Songbook }
import ./words { Word }

const nouns = """
  ability account act action activity address administration adult age agency agent agreement amount
  animal answer approach area argument arm art article artist attack attorney audience author
  authority baby bag ball bank bar bed beginning behavior benefit bill board body book box boy
  brother budget building business camera campaign cancer candidate car card career case cause cell
  center century chair challenge chance change character charge choice church citizen city class
  coach collection college commercial community company computer concern condition conference
  consumer cost country couple course court crime culture cup customer daughter day deal death
  debate decade decision defense degree democracy design detail development difference difficulty
  dinner direction director discussion disease doctor dog door dream drug dye economy edge effect
  effort election employee end ending energy environment evening event example executive experience
  expert eye face fact factor family father fear feeling field figure film finger fire floor food
  force form friend fund future game garden generation girl goal government ground group gun guy
  hair hand head heart history home hospital hotel hour house husband idea image impact individual
  industry institution interest interview investment issue item job key kid kind kitchen land
  language law lawyer leader leg letter level light line list loss machine magazine majority
  management manager market marriage material matter measure meeting member memory message method
  mind minute mission model moment month morning mother mouth movement movie name nation need
  network newspaper night note number office officer official oil operation opportunity option order
  organization owner page pain painting paper parent part participant partner party patient pattern
  performance period person phone picture piece place plan plant player point policy population
  position power president pressure price problem process product production professional professor
  program project property purpose quality question race radio range rate reality reason record
  region relationship report resource response responsibility result risk road rock role room rule
  scene school science scientist score sea season seat section security sense service side sign
  sister site situation size skill society soldier son song sound source space speech sport stage
  standard star state statement station step stock store story strategy street structure student
  study style subject success summer surface system table task tax teacher team technology
  television term test theory thing thought threat time town trade treatment tree trial trip truth
  type unit value victim view voice wall war water way weapon week weight window word worker world
  writer year
  """

const regular_verbs = """
  accept ace act add affect agree allow answer appear apply argue arrive ask assume avoid believe
  call care carry cause cede change check claim close compare consider contain continue control
  cover create decide describe determine develop discover discuss drop email enjoy enter establish
  exist expect explain face fail faze fill finish focus follow gear happen help hope identify
  imagine improve include increase indicate involve join kill laugh leaf learn like listen live look
  love maintain manage mention miss move need notice occur offer open pass perform pick play plough
  plow practice practise prepare present prevent produce protect prove provide pull push raise reach
  realize receive recognize reduce reflect relate remain remember remove report represent require
  respond return reveal save seem serve share smile start stay stop suffer suggest support surface
  talk thank thread travel treat try turn use visit vote wait walk want watch wonder work worry
  """

const others = """
  able about above according across actually after again against ago ahead air all almost alone
  along already also although always among analysis and another any anyone anything around attention
  available away back bad beautiful because become before begin behind best better between beyond
  big billion black blood blue both break bring build but buy can capital catch central certain
  certainly child children choose civil clear clearly cold come common could cultural current cut
  dark data dead deep democratic despite die different difficult down draw drive during each early
  east easy eat economic education eight either else enough entire environmental especially even
  ever every everybody everyone everything evidence exactly fall far fast federal feel few fight
  final finally financial find fine firm first fish five fly foot for foreign forget former forward
  four free from front full gas general get give glass go good great green grow growth half hang
  happy hard have he health hear heavy her here herself high himself hold however huge human hundred
  if important indeed information inside instead interesting international itself keep knowledge
  large last late later lay lead least leave left legal less let lie life likely little local long
  lose main major make man many may maybe me mean media medical meet middle might military modern
  money more much music myself national natural nature near nearly necessary never new news next
  nice none nothing of off often old once one other others outside over particular particularly past
  pay peace people per perhaps personal physical political politics popular positive possible
  practice pretty private probably public quickly quite rather read ready real really recent
  recently red religious research rest rich right rise safe same say second see seek sell send
  senior series serious set seven several shake she should significant similar simple since sing
  single small social some somebody someone something sometimes southern speak special specific
  spend spring staff stand strong successful such suddenly sure take teach tell ten than that the
  their them themselves then there these they third those though three through throughout today
  together total tough toward traditional training trouble true under understand usually various
  very violence we wear well west western what whatever when where whether which while white whole
  whose wide wife wind woman would write wrong yard yeah yes yet young yourself
  """

test "every common word that has a note is listed, with its usual endings" {
  var forms = "{nouns} {regular_verbs} {others}".words().list().map(it => "{it}")
  for noun in nouns.words() { forms.push(with_s(noun)) }
  for verb in regular_verbs.words() {
    forms.extend([with_s(verb), with_ing(verb), with_ending(verb, "ed")])
  }

  listed = Set.of(Songbook.built_in().words.map(word => word.spelling))
  expect forms.filter(form => Word.of(form) is not none and not listed.has(form)) == []
}

test "names stay out" {
  names = "friday monday january december america american english europe england london david"
  expect not Songbook.built_in().words.any(word => names.words().list().has(word.spelling))
}

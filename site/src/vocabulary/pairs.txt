analyze/analyse analyzes/analyses analyzed/analysed analyzing/analysing
apologize/apologise apologizes/apologises apologized/apologised apologizing/apologising
armor/armour
bedeviled/bedevilled bedeviling/bedevilling
behavior/behaviour behaviors/behaviours
canceled/cancelled canceling/cancelling
catalog/catalogue catalogs/catalogues
center/centre centers/centres
chili/chilli
color/colour colors/colours colored/coloured coloring/colouring colorful/colourful
cozy/cosy cozier/cosier coziest/cosiest
defense/defence defenses/defences
dialed/dialled dialing/dialling
donut/doughnut donuts/doughnuts
favor/favour favors/favours favored/favoured favoring/favouring
favorite/favourite favorites/favourites
fiber/fibre fibers/fibres
flavor/flavour flavors/flavours
fueled/fuelled fueling/fuelling
gray/grey grayer/greyer grayest/greyest
harbor/harbour harbors/harbours
honored/honoured honoring/honouring
hypnotize/hypnotise hypnotizes/hypnotises hypnotized/hypnotised hypnotizing/hypnotising
labeled/labelled labeling/labelling
labor/labour labors/labours labored/laboured laboring/labouring
lasagna/lasagne lasagnas/lasagnes
license/licence licenses/licences
licorice/liquorice
marvelous/marvellous
meager/meagre
modeled/modelled modeling/modelling
mold/mould molds/moulds molded/moulded molding/moulding
moldy/mouldy moldier/mouldier moldiest/mouldiest
mustache/moustache mustaches/moustaches
neighbor/neighbour neighbors/neighbours
odor/odour
offense/offence offenses/offences
omelet/omelette omelets/omelettes
organize/organise organizes/organises organized/organised organizing/organising
organization/organisation organizations/organisations
pajamas/pyjamas
pedaled/pedalled pedaling/pedalling
plowed/ploughed plowing/ploughing
practiced/practised practicing/practising
program/programme programs/programmes
realize/realise realizes/realises realized/realised realizing/realising
recognize/recognise recognizes/recognises recognized/recognised recognizing/recognising
savor/savour savors/savours savored/savoured savoring/savouring savory/savoury
signaled/signalled signaling/signalling
theater/theatre theaters/theatres
traveled/travelled traveling/travelling
vapor/vapour
yodeled/yodelled yodeling/yodelling
yogurt/yoghurt yogurts/yoghurts
